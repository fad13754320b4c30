// What's laid over the picture, or above it on a phone, mustn't hide or move what's in it.
import test_tabs { BoundingBox, BrowserTab, css, open_tab }
import ../helpers { knuckle_link, run_for_foreman, run_to_end, solved_stairs_link, surveyed }
import ../rules/helpers as plans
import ../rules/mountain { post_count }
import ../rules/plan { Plan, PostIndex }
import ../rules/rig { Trip }
import ./boxes { drawn }
import ./drops
import ./labels
import ./room { Room }
import ./sizes { Layout }

with test_tabs

test "in a narrow window, the gauges don't hide a drop on a low track" {
  tab = open_tab("/?plan=meadow_-10_10_40_80_120_160_190_300_38_100")
  tab.resize(1000, 800)
  expect not tab.bounding_box(css(".gauges")).overlaps(tab.bounding_box(css(".trip .knob")))
}

// The box of a drop at every place, on each mountain's lowest track and its highest.
fn farthest_drops() -> List<BoundingBox> {
  var boxes = List<BoundingBox>()
  for on in Mountain.all {
    for height in [-999, 999] {
      var plan = Plan.first(on.site())
      for post in 0..post_count { plan.apply(:move_post(post, height), on.site()) }
      track = plan.track(on.site())
      for place in 1..=99 {
        middle = drops.place(track, [Trip { place, liters: 1 }])[0]
        boxes.push(BoundingBox {
          x: middle.x - 14.0,
          y: middle.y - 22.0,
          width: 28.0,
          height: 37.0,
        })
      }
    }
  }

  boxes
}

fn expect_no_hidden_drop(tab: BrowserTab) {
  boxes = farthest_drops()
  for width in [705, 767, 768, 800, 816, 992, 993, 1024, 1099, 1100, 1148, 1152, 1280] {
    tab.resize(width, 800)
    for cover in drawn(tab, ".caption, .gauges") { expect not boxes.any(it => it.overlaps(cover)) }
  }
}

test "at any width, neither the tallest verdict nor the gauges can hide a drop" {
  set_time_limit(120s)

  // This is the tallest verdict, with "Last run", the word on sharing and the tally.
  tab = open_tab(solved_stairs_link)
  run_to_end(tab)
  tab.click("One liter more")
  expect_no_hidden_drop(tab)
}

test "at any width, a verdict with a long proposal and its button can't hide a drop" {
  set_time_limit(120s)
  tab = surveyed("/?plan=knuckle_32_130_168_186_234_190_335_420")
  run_for_foreman(tab)
  expect tab.is_visible("Try it")
  expect_no_hidden_drop(tab)
}

fn mark_box(on: Mountain, plan: Plan, post: PostIndex, window_width: Int) -> BoundingBox {
  layout = Layout { type_size: sizes.type_size(window_width), has_strips: true }
  (ended, size) = (Attempt(plan, on), layout.mark_size())
  splashes = rig.splashes(on.site().tank, plan.trips, 500)
  left = labels.place(splashes, Room(plan, on.site(), ended.track, layout)).left
  middle = labels.place_mark(post, ended, labels.place_sign(ended, left), left)
  BoundingBox { x: middle.x - size / 2.0, y: middle.y - size / 2.0, width: size, height: size }
}

// The box of each post's mark, on each mountain's lowest track and its highest, where it has to
// give way to the strips and to trips under that post.
fn farthest_marks(window_width: Int) -> List<BoundingBox> {
  // Here the labels push Post 6's mark down as far as the gauges.
  var boxes: List<BoundingBox> = [
    mark_box(:lake, plans.crowded_plan(:lake, 593, 34), 5, window_width),
  ]
  for on in Mountain.all {
    for height in [-999, 999] {
      for marked in 0..post_count {
        var plan = plans.crowded_plan(on, u32(marked), 87 - 12 * marked)
        for post in 0..post_count { plan.apply(:move_post(post, height), on.site()) }
        boxes.push(mark_box(on, plan, marked, window_width))
      }
    }
  }

  boxes
}

test "neither the verdict nor the gauges hide a post's mark" {
  set_time_limit(120s)

  // This verdict has a long proposal and its button.
  tab = surveyed(knuckle_link)
  run_for_foreman(tab)
  expect tab.is_visible("Try it")
  for width in [705, 816, 993, 1148] {
    tab.resize(width, 800)
    covers = drawn(tab, ".caption, .gauges")
    for box in farthest_marks(width) { expect not covers.any(it => it.overlaps(box)) }
  }
}

test "on a phone, the picture stays still as a proposal comes and goes" {
  set_time_limit(120s)
  tab = surveyed("/?plan=knuckle_32_130_168_186_234_190_335_{each(420, 800)}")
  tab.resize(each(320, 360, 390), 800)
  top = tab.bounding_box(css(".scene")).y
  run_for_foreman(tab)
  expect tab.bounding_box(css(".scene")).y - tab.bounding_box(css(".page")).y == top
  tab.click("Try it")
  expect tab.bounding_box(css(".scene")).y - tab.bounding_box(css(".page")).y == top
}
