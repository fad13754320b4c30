// A finger on the picture either holds a handle or scrolls the page.
import random
import test_tabs { BrowserTab, becomes_true, css, open_blank_tab }
import ../helpers { close_trips_link, post_height }
import ./boxes { drawn, middle_of }
import ./drawing { Spot }

with test_tabs

// A phone on its side, scrolled down until the picture fills its screen.
fn sideways_phone(address: Str) -> BrowserTab {
  tab = open_blank_tab()
  tab.add_touch_screen()
  tab.resize(844, 390)
  tab.visit(address)
  tab.scroll_by(css("h1"), 0.0, 130.0)
  expect becomes_true(10s, () => scrolled(tab) == 130.0)
  tab
}

fn scrolled(tab: BrowserTab) -> F64 { -tab.bounding_box(css(".page")).y }

// Gives how far the page scrolls, and leaves the finger down. That's measured from after
// `finger_down`, which may itself scroll the picture into view.
fn swipe(tab: BrowserTab, from: Spot, down: F64) -> F64 {
  tab.finger_down(css(".scene"), from.x, from.y)
  before = scrolled(tab)
  tab.finger_move(css(".scene"), from.x, from.y + down)
  scrolled(tab) - before
}

test "on a phone on its side, a swipe on the grass scrolls to the brake, and a post still drags" {
  tab = sideways_phone("/")
  expect tab.bounding_box("Release the brake").y > 390.0
  expect swipe(tab, Spot { x: 700.0, y: 500.0 }, -250.0) > 0.0
  tab.finger_up()
  brake = tab.bounding_box("Release the brake")
  expect brake.y + brake.height <= 390.0 and tab.is_disabled("Undo")

  expect swipe(tab, Spot { x: 545.0, y: 410.0 }, -50.0) == 0.0
  tab.finger_up()
  expect post_height(tab, 4) == "20.0 m"
  tab.click("Undo")
  expect post_height(tab, 4) == "15.0 m" and tab.is_disabled("Undo")
}

test "a swipe either holds a handle or scrolls the page, wherever in the picture it begins" {
  set_time_limit(120s)
  (width, height) = each((844, 390), (360, 500))
  tab = sideways_phone(close_trips_link)
  tab.click("Dismiss")
  tab.resize(width, height)
  picture = tab.bounding_box(css(".scene"))
  (pixel, top) = (1200.0 / picture.width, scrolled(tab))
  handles = drawn(tab, ".halo").map(middle_of)

  // Every other swipe begins near a handle, which a finger takes from up to 28 pixels away.
  var rng = random.new(u32(width)), taken = 0
  for turn in 0..20 {
    (across, down) = (rng.float() - 0.5, rng.float() - 0.5)
    from = if turn % 2 == 0 {
      Spot { x: 600.0 + across * 1100.0, y: 320.0 + down * 500.0 }
    } else {
      handles[turn / 2].plus(across * 60.0 * pixel, down * 60.0 * pixel)
    }

    is_in_reach = handles.any(it => it.distance_to(from) <= 28.0 * pixel)
    moved = swipe(tab, from, [-50.0, 50.0][rng.below(2)] * pixel)
    expect (moved == 0.0) == is_in_reach
    expect tab.count(css(".held")) == (if is_in_reach { 1 } else { 0 })
    if is_in_reach { taken += 1 }

    // That takes a drag back, so the handles stay where they were measured.
    tab.cancel_touch()
    tab.scroll_by(css(".scene"), 0.0, top - scrolled(tab))
    expect becomes_true(10s, () => scrolled(tab).is_near(top, 1.0))
  }

  expect 5 <= taken <= 15
}

test "while a post is held, a second finger beside the picture doesn't scroll the page" {
  tab = sideways_phone("/")
  expect swipe(tab, Spot { x: 545.0, y: 410.0 }, -50.0) == 0.0
  tab.finger_down(css(".page"), 8.0, 400.0, finger: 2)
  tab.finger_move(css(".page"), 8.0, 300.0, finger: 2)
  expect post_height(tab, 4) == "20.0 m" and scrolled(tab) == 130.0
}
