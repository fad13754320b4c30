// On Cowbell Meadow, post 4 begins 15 m up, and is drawn at (545, 410).
import random
import test_tabs { BoundingBox, BrowserTab, becomes_true, css, open_blank_tab, open_tab }
import ../helpers {
  begin_drag, close_trips_link, open_mountain, post_height, run_for_foreman, run_to_end,
  solved_stairs_link, surveyed, three_trips_link,
}
import ../rules/helpers as plans
import ../rules/mountain { Mountain }
import ../rules/plan { Plan }
import ../rules/plan_code
import ./boxes { drawn, expect_in_the_clear, joins, middle_of, type_pixels }
import ./labels
import ../rules/attempt { Attempt }

with test_tabs

test "a drag moves a post without a jump, and is undone in one step" {
  tab = open_tab("/")
  begin_drag(tab, (550.0, 420.0), (600.0, 380.0))
  tab.pointer_up()
  tab.point_at(css(".scene"), 545.0, 300.0)
  expect post_height(tab, 4) == "19.0 m"
  tab.click("Undo")
  expect post_height(tab, 4) == "15.0 m" and tab.is_disabled("Undo")
  tab.click("Redo")
  expect post_height(tab, 4) == "19.0 m"
}

test "a post stops at its limit, even if the pointer leaves the picture" {
  tab = open_tab("/")
  begin_drag(tab, (545.0, 410.0), (545.0, 700.0))
  tab.pointer_up()
  tab.point_at(css(".scene"), 545.0, 300.0)
  expect post_height(tab, 4) == "8.0 m"
}

test "a click on a post, or a drag through the sky, changes nothing" {
  tab = open_tab("/")
  begin_drag(tab, (545.0, 410.0), (545.0, 410.0))
  tab.pointer_up()
  begin_drag(tab, (545.0, 200.0), (545.0, 380.0))
  tab.pointer_up()
  expect tab.is_disabled("Undo") and tab.is_disabled("Start over")
}

test "Escape or Undo in the middle of a drag puts the post back and lets go of it" {
  tab = open_tab("/")
  begin_drag(tab, (545.0, 410.0), (545.0, 380.0))
  expect post_height(tab, 4) == "18.0 m"
  tab.press(each("escape", "ctrl+z"))
  tab.point_at(css(".scene"), 545.0, 360.0)
  tab.pointer_up()
  expect post_height(tab, 4) == "15.0 m" and tab.is_disabled("Undo")
}

test "a second finger is ignored, and an interrupted touch is taken back" {
  tab = open_tab("/")
  tab.finger_down(css(".scene"), 545.0, 410.0)
  tab.finger_move(css(".scene"), 545.0, 360.0)
  tab.finger_down(css(".scene"), 325.0, 485.0, finger: 2)
  tab.finger_move(css(".scene"), 325.0, 440.0, finger: 2)
  expect post_height(tab, 4) == "20.0 m" and post_height(tab, 2) == "7.5 m"
  tab.cancel_touch()
  expect post_height(tab, 4) == "15.0 m"
}

test "the arrow keys move a post, and Start over can be undone" {
  tab = open_tab("/")
  expect tab.texts(css(".track-length")) == ["93.0 m"]
  tab.press_in(css("[aria-label='Post 4']"), "shift+up")
  tab.press("down")
  expect post_height(tab, 4) == "15.9 m"
  tab.click("Start over")
  expect post_height(tab, 4) == "15.0 m"
  tab.press("ctrl+z")
  expect post_height(tab, 4) == "15.9 m"
}

test "Undo never brings one mountain's plan to another" {
  tab = open_tab("/")
  tab.press_in(css("[aria-label='Post 4']"), "up")
  open_mountain(tab, "Mirror Lake")
  tab.press("ctrl+z")
  expect post_height(tab, 4) == "8.8 m"
}

test "a drag that begins with a number half typed keeps both" {
  tab = open_tab("/")
  tab.type("Liters in the tank", "310")
  begin_drag(tab, (545.0, 410.0), (545.0, 380.0))
  tab.pointer_up()
  expect post_height(tab, 4) == "18.0 m" and tab.value("Fill the tank") == "310"
}

test "an arrow with Alt, Ctrl or Meta doesn't move a post" {
  tab = open_tab("/")
  tab.focus(css("[aria-label='Post 4']"))
  for key in ["alt+left", "ctrl+down", "meta+right", "alt+shift+up"] {
    tab.press(key)
    expect post_height(tab, 4) == "15.0 m" and tab.is_disabled("Undo")
  }

  tab.press("shift+up")
  expect post_height(tab, 4) == "16.0 m"
}

fn trip_places(tab: BrowserTab) -> List<Text> {
  List.filled_by(tab.count(css(".trip-row")), i => tab.value("Place of trip {i + 1}"))
}

fn expect_whole_drops(tab: BrowserTab) {
  expect drawn(tab, ".trip .knob").size == tab.count(css(".trip-row"))
  expect_in_the_clear(tab, ".trip .knob")
}

test "the drops of close trips are whole, apart and in the picture" {
  tab = open_tab(three_trips_link(each([60, 60, 61], [1, 1, 1], [99, 99, 99])))
  for width in [1280, 360] {
    tab.resize(width, 800)
    expect_whole_drops(tab)
  }
}

test "a press on one of three close drops changes nothing, and a drag moves that trip alone" {
  tab = open_tab(close_trips_link)
  tab.resize(each(1280, 360), 800)
  middles = drawn(tab, ".trip .knob").map(middle_of).map(it => (it.x, it.y))
  for middle in middles {
    begin_drag(tab, middle, middle)
    tab.pointer_up()
    expect trip_places(tab) == ["60", "60", "61"]
  }

  begin_drag(tab, middles[0], (middles[0].0 + 97.0, middles[0].1))
  tab.pointer_up()
  expect trip_places(tab) == ["50", "60", "61"]
}

// The tip, the sides and the foot of a drop, as shares of its box.
const drop_edges = [(0.5, 0.15), (0.12, 0.62), (0.88, 0.62), (0.5, 0.92)]

test "wherever the trips stand, each drop is whole, and a press on any part of it takes its trip" {
  set_time_limit(120s)
  (on, around) = each(
    (Mountain.staircase, 2),
    (Mountain.staircase, 13),
    (Mountain.staircase, 61),
    (Mountain.staircase, 98),
    (Mountain.gorge, 38),
    (Mountain.meadow, 50),
  )
  plan = plans.crowded_plan(on, u32(around), around)
  tab = open_tab("/?plan={plan_code.write(on, plan)}")
  tab.resize(each(1280, 360), 800)
  expect_whole_drops(tab)
  stems = drawn(tab, ".trip .stem")
  for i, box in drawn(tab, ".trip .knob") {
    true_place = drawing.spot(plan.track(on.site()).points[500 - plan.trips[i].place * 5])
    middle = Spot { x: box.x + box.width / 2.0, y: box.y + box.height * 0.6 }
    expect joins(stems[i], middle, true_place)

    for (across, down) in drop_edges {
      (x, y) = (box.x + box.width * across, box.y + box.height * down)
      tab.point_at(css(".scene"), x, y)
      tab.pointer_down()
      expect tab.texts(css(".held text")) == ["{i + 1}"]

      // A trip only follows the pointer from side to side.
      tab.point_at(css(".scene"), x, y - 10.0)
      tab.pointer_up()
    }
  }

  expect trip_places(tab) == plan.trips.map(trip => "{trip.place}")
}

test "in a narrow window, the gauges don't hide a drop on a low track" {
  tab = open_tab("/?plan=meadow_-10_10_40_80_120_160_190_300_38_100")
  tab.resize(1000, 800)
  expect not tab.bounding_box(css(".gauges")).overlaps(tab.bounding_box(css(".trip .knob")))
}

// The box of a drop at every place, on each mountain's lowest track and its highest.
fn farthest_drops() -> List<BoundingBox> {
  var boxes = List<BoundingBox>()
  for on in Mountain.all {
    for height in [-999, 999] {
      var plan = Plan.first(on.site())
      for post in 0..post_count { plan.apply(:move_post(post, height), on.site()) }
      track = plan.track(on.site())
      for place in 1..=99 {
        middle = drops.place(track, [Trip { place, liters: 1 }])[0]
        boxes.push(BoundingBox {
          x: middle.x - 14.0,
          y: middle.y - 22.0,
          width: 28.0,
          height: 37.0,
        })
      }
    }
  }

  boxes
}

test "at any width, nothing that's laid over the picture can hide a drop" {
  set_time_limit(120s)

  // This is the tallest verdict, with "Last run", the word on sharing and the tally.
  tab = open_tab(solved_stairs_link)
  run_to_end(tab)
  tab.click("One liter more")
  expect_no_hidden_drop(tab)
}

test "nor can a verdict with a long proposal and its button" {
  set_time_limit(120s)
  tab = surveyed("/?plan=knuckle_32_130_168_186_234_190_335_420")
  run_for_foreman(tab)
  expect tab.is_visible("Try it")
  expect_no_hidden_drop(tab)
}

test "the mark leads to the post that's named, can be read on a phone, and hides no handle" {
  set_time_limit(120s)
  (code, number, top) = each(
    ("knuckle_32_130_168_186_234_286_335_420", "6", Spot { x: 765.0, y: 274.0 }),
    ("gorge_38_80_130_140_230_260_300_440_85_0_88_0", "1", Spot { x: 215.0, y: 522.0 }),
  )
  tab = open_tab("/?plan={code}")
  if each(false, true) { tab.click(css("#survey")) }
  run_for_foreman(tab)
  expect tab.texts(css(".post-mark text")) == [number]
  expect tab.attribute(css(".post.named"), "aria-label") == "Post {number}"
  for width in [1280, 390, 280] {
    tab.resize(width, 800)
    expect type_pixels(tab, css(".post-mark text")) >= 10.0

    mark = drawn(tab, ".post-mark rect")[0]
    expect joins(drawn(tab, ".post-mark .tie")[0], middle_of(mark), top)
    others = drawn(tab, ".knob, .backing, .end-flag rect, .named text, .caption, .gauges")
    expect not others.any(it => it.overlaps(mark))
  }
}

test "neither the verdict nor the gauges hide a post's mark" {
  set_time_limit(120s)

  // This verdict has a long proposal and its button.
  tab = surveyed("/?plan=knuckle_32_130_168_186_234_286_335_420")
  run_for_foreman(tab)
  expect tab.is_visible("Try it")
  for width in [705, 816, 993, 1148] {
    tab.resize(width, 800)
    covers = drawn(tab, ".caption, .gauges")
    for box in farthest_marks(width) { expect not covers.any(it => it.overlaps(box)) }
  }
}

// The box of each post's mark, on each mountain's lowest track and its highest, where it has to
// give way to the strips and to trips under that post.
fn farthest_marks(window_width: Int) -> List<BoundingBox> {
  // Here the labels push Post 6's mark down as far as the gauges.
  var boxes: List<BoundingBox> = [
    mark_box(:lake, plans.crowded_plan(:lake, 593, 34), 5, window_width),
  ]
  for on in Mountain.all {
    for height in [-999, 999] {
      for marked in 0..post_count {
        var plan = plans.crowded_plan(on, u32(marked), 87 - 12 * marked)
        for post in 0..post_count { plan.apply(:move_post(post, height), on.site()) }
        boxes.push(mark_box(on, plan, marked, window_width))
      }
    }
  }

  boxes
}

fn mark_box(on: Mountain, plan: Plan, post: PostIndex, window_width: Int) -> BoundingBox {
  layout = labels.Layout { type_size: labels.type_size(window_width), has_strips: true }
  (ended, size) = (Attempt(plan, on), layout.mark_size())
  splashes = rig.splashes(on.site().tank, plan.trips, 500)
  taken = labels.place(splashes, plan, on.site(), ended.track, layout)
  middle = labels.place_mark(post, ended, taken, layout)
  BoundingBox { x: middle.x - size / 2.0, y: middle.y - size / 2.0, width: size, height: size }
}

fn expect_no_hidden_drop(tab: BrowserTab) {
  boxes = farthest_drops()
  for width in [705, 767, 768, 800, 816, 992, 993, 1024, 1099, 1100, 1148, 1152, 1280] {
    tab.resize(width, 800)
    for cover in drawn(tab, ".caption, .gauges") { expect not boxes.any(it => it.overlaps(cover)) }
  }
}

// A phone on its side, scrolled down until the picture fills its screen.
fn sideways_phone(address: Str) -> BrowserTab {
  tab = open_blank_tab()
  tab.add_touch_screen()
  tab.resize(844, 390)
  tab.visit(address)
  tab.scroll_by(css("h1"), 0.0, 130.0)
  expect becomes_true(10s, () => scrolled(tab) == 130.0)
  tab
}

fn scrolled(tab: BrowserTab) -> F64 { -tab.bounding_box(css(".page")).y }

// Gives how far the page scrolls, and leaves the finger down. That's measured from after
// `finger_down`, which may itself scroll the picture into view.
fn swipe(tab: BrowserTab, from: Spot, down: F64) -> F64 {
  tab.finger_down(css(".scene"), from.x, from.y)
  before = scrolled(tab)
  tab.finger_move(css(".scene"), from.x, from.y + down)
  scrolled(tab) - before
}

test "on a phone on its side, a swipe on the grass scrolls to the brake, and a post still drags" {
  tab = sideways_phone("/")
  expect tab.bounding_box("Release the brake").y > 390.0
  expect swipe(tab, Spot { x: 700.0, y: 500.0 }, -250.0) > 0.0
  tab.finger_up()
  brake = tab.bounding_box("Release the brake")
  expect brake.y + brake.height <= 390.0 and tab.is_disabled("Undo")

  expect swipe(tab, Spot { x: 545.0, y: 410.0 }, -50.0) == 0.0
  tab.finger_up()
  expect post_height(tab, 4) == "20.0 m"
  tab.click("Undo")
  expect post_height(tab, 4) == "15.0 m" and tab.is_disabled("Undo")
}

test "a swipe either holds a handle or scrolls the page, wherever in the picture it begins" {
  set_time_limit(120s)
  (width, height) = each((844, 390), (360, 500))
  tab = sideways_phone(close_trips_link)
  tab.click("Dismiss")
  tab.resize(width, height)
  picture = tab.bounding_box(css(".scene"))
  (pixel, top) = (1200.0 / picture.width, scrolled(tab))
  handles = drawn(tab, ".halo").map(middle_of)

  // Every other swipe begins near a handle, which a finger takes from up to 28 pixels away.
  var rng = random.new(u32(width)), taken = 0
  for turn in 0..20 {
    (across, down) = (rng.float() - 0.5, rng.float() - 0.5)
    from = if turn % 2 == 0 {
      Spot { x: 600.0 + across * 1100.0, y: 320.0 + down * 500.0 }
    } else {
      handles[turn / 2].plus(across * 60.0 * pixel, down * 60.0 * pixel)
    }

    is_in_reach = handles.any(it => it.distance_to(from) <= 28.0 * pixel)
    moved = swipe(tab, from, [-50.0, 50.0][rng.below(2)] * pixel)
    expect (moved == 0.0) == is_in_reach
    expect tab.count(css(".held")) == (if is_in_reach { 1 } else { 0 })
    if is_in_reach { taken += 1 }

    // That takes a drag back, so the handles stay where they were measured.
    tab.cancel_touch()
    tab.scroll_by(css(".scene"), 0.0, top - scrolled(tab))
    expect becomes_true(10s, () => scrolled(tab).is_near(top, 1.0))
  }

  expect 5 <= taken <= 15
}

test "while a post is held, a second finger beside the picture doesn't scroll the page" {
  tab = sideways_phone("/")
  expect swipe(tab, Spot { x: 545.0, y: 410.0 }, -50.0) == 0.0
  tab.finger_down(css(".page"), 8.0, 400.0, finger: 2)
  tab.finger_move(css(".page"), 8.0, 300.0, finger: 2)
  expect post_height(tab, 4) == "20.0 m" and scrolled(tab) == 130.0
}
