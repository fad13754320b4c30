// How a drag ends, whether it's of a post, a drop or a slider: what's saved, and what's taken back.
import json
import test_tabs { BrowserTab, css, open_tab }
import ../helpers { begin_drag, gauges, post_height }
import ../rules/plan { Plan }

with test_tabs

// The plan as its controls show it, on a mountain that has one trip.
fn settings(tab: BrowserTab) -> (Text?, List<Text>) {
  sliders = ["Fill the tank", "Place of trip 1", "Size of trip 1"]
  (post_height(tab, 2), sliders.map(it => tab.value(it)))
}

// The same, as the browser has saved it.
fn saved_settings(tab: BrowserTab) -> (Text?, List<Text>) {
  stored = tab.stored(:local, "drafts") else panic("no plan has been saved")
  plan = json.decode<Map<Text, Plan>>(stored).get("meadow") else panic("the meadow isn't saved")
  height = "{(F64(plan.heights[1]) / 10.0).to_fixed(1)} m"
  (height, ["{plan.liters}", "{plan.trips[0].place}", "{plan.trips[0].liters}"])
}

const draggables: List<Text> = [
  "[aria-label='Post 2'] .knob",
  ".trip .knob",
  "[aria-label='Fill the tank']",
  "[aria-label='Place of trip 1']",
  "[aria-label='Size of trip 1']",
]

fn middle_on_page(tab: BrowserTab, selector: Str) -> (F64, F64) {
  (box, page) = (tab.bounding_box(css(selector)), tab.bounding_box(css(".page")))
  (box.x + box.width / 2.0 - page.x, box.y + box.height / 2.0 - page.y)
}

// Touches the middle of something, and moves up and to the right without letting go.
fn begin_touch(tab: BrowserTab, selector: Str) {
  (x, y) = middle_on_page(tab, selector)
  tab.finger_down(css(".page"), x, y)
  tab.finger_move(css(".page"), x + 20.0, y)
  tab.finger_move(css(".page"), x + 40.0, y - 5.0)
}

type Finish = let_go | interrupted | escaped

test "every drag is saved if it's let go, and taken back if it's called off" {
  set_time_limit(120s)
  tab = open_tab("/")
  tab.click("Add a trip")
  before = settings(tab)
  begin_touch(tab, each(draggables))
  during = settings(tab)
  expect during != before

  finish = each(Finish.all)
  if finish == :escaped { tab.press("escape") }
  if finish == :interrupted { tab.cancel_touch() } else { tab.finger_up() }
  expected = if finish == :let_go { during } else { before }
  expect settings(tab) == expected
  tab.reload()
  expect settings(tab) == expected
}

// On Cowbell Meadow, post 4 begins 15 m up, and is drawn at (545, 410).
test "Escape or Undo in the middle of a drag puts the post back and lets go of it" {
  tab = open_tab("/")
  begin_drag(tab, (545.0, 410.0), (545.0, 380.0))
  expect post_height(tab, 4) == "18.0 m"
  tab.press(each("escape", "ctrl+z"))
  tab.point_at(css(".scene"), 545.0, 360.0)
  tab.pointer_up()
  expect post_height(tab, 4) == "15.0 m" and tab.is_disabled("Undo")
}

test "a second finger is ignored, and an interrupted touch is taken back" {
  tab = open_tab("/")
  tab.finger_down(css(".scene"), 545.0, 410.0)
  tab.finger_move(css(".scene"), 545.0, 360.0)
  tab.finger_down(css(".scene"), 325.0, 485.0, finger: 2)
  tab.finger_move(css(".scene"), 325.0, 440.0, finger: 2)
  expect post_height(tab, 4) == "20.0 m" and post_height(tab, 2) == "7.5 m"
  tab.cancel_touch()
  expect post_height(tab, 4) == "15.0 m"
}

test "a slider's setting is saved as soon as it's let go" {
  tab = open_tab("/")
  tab.type("Fill the tank", "321")
  tab.reload()
  expect tab.value("Liters in the tank") == "321"
}

test "an interrupted touch on a slider doesn't leave a load that's shown but not saved" {
  tab = open_tab("/")
  tab.finger_down("Fill the tank", 85.0, 8.0)
  tab.finger_move("Fill the tank", 160.0, 8.0)
  expect tab.value("Liters in the tank") != "200"
  tab.cancel_touch()
  shown = tab.value("Liters in the tank")
  tab.reload()
  expect tab.value("Liters in the tank") == shown
}

// Drags something from its middle and back again, and presses a key at the far end.
fn drag_out_and_back(tab: BrowserTab, selector: Str, key: Str, is_finger: Bool) {
  (x, y) = middle_on_page(tab, selector)
  if is_finger {
    begin_touch(tab, selector)
    tab.press(key)
    tab.finger_move(css(".page"), x, y)
    tab.finger_up()
  } else {
    tab.point_at(css(".page"), x, y)
    tab.pointer_down()
    tab.point_at(css(".page"), x + 40.0, y - 5.0)
    tab.press(key)
    tab.point_at(css(".page"), x, y - 1.0)
    tab.pointer_up()
  }
}

test "once a drag is let go, the plan on show is the one that's saved, whatever key was pressed" {
  set_time_limit(120s)
  (selector, is_finger) = (each(draggables), each(false, true))
  tab = open_tab("/")
  tab.click("Add a trip")

  // The first drag brings a slider to its middle, so that the others end just where they begin.
  for key in ["shift", "r", "ctrl+shift+z", "ctrl+z", "escape", "right", "tab"] {
    drag_out_and_back(tab, selector, key, is_finger)
    expect saved_settings(tab) == settings(tab)
  }
}

// Drags a slider that's held until it shows just this setting.
fn slide_to(tab: BrowserTab, slider: Str, setting: Int) {
  var low = 0.0, high = tab.bounding_box(slider).width
  for _ in 0..16 {
    x = (low + high) / 2.0
    tab.point_at(slider, x, 8.0)
    shown = tab.value(slider).to_int() else panic("a slider holds a number")
    if shown == setting { return }
    if (shown < setting) == (slider == "Place of trip 1") { high = x } else { low = x }
  }

  panic("{slider} never showed {setting}")
}

test "a slider that's dragged back to where it began, after R, is saved and can be undone" {
  set_time_limit(120s)
  (slider, first, other) =
    each(("Fill the tank", 200, 300), ("Place of trip 1", 50, 70), ("Size of trip 1", 50, 250))
  tab = open_tab("/")
  if slider != "Fill the tank" { tab.click("Add a trip") }
  tab.hover(slider)
  tab.pointer_down()
  slide_to(tab, slider, other)
  tab.press("r")
  slide_to(tab, slider, first)
  tab.pointer_up()
  expect tab.value(slider) == "{first}"

  if each(true, false) {
    tab.reload()
    expect tab.value(slider) == "{first}"
  } else {
    for earlier in [other, first] {
      tab.click("Undo")
      expect tab.value(slider) == "{earlier}"
    }
  }
}

test "a drag that begins with a number half typed keeps both" {
  tab = open_tab("/")
  tab.type("Liters in the tank", "310")
  begin_drag(tab, (545.0, 410.0), (545.0, 380.0))
  tab.pointer_up()
  expect post_height(tab, 4) == "18.0 m" and tab.value("Fill the tank") == "310"
}

test "a number that was left in the field doesn't overrule a later touch on the slider" {
  tab = open_tab("/")
  tab.type("Liters in the tank", "123")
  tab.finger_down("Fill the tank", 85.0, 8.0)
  tab.finger_move("Fill the tank", 250.0, 8.0)
  tab.finger_up()
  tab.tap("Release the brake")
  expect gauges(tab)[4] == "500 L"
}

test "of a typed number and a touch on any slider, the later wins and neither is lost" {
  set_time_limit(120s)
  pairs = [("Liters in the tank", "Fill the tank"), ("Liters for trip 1", "Size of trip 1")]
  (field, its_slider) = each(pairs)
  touched = each(pairs).1
  tab = open_tab("/")
  tab.click("Add a trip")
  tab.type(field, "123")
  begin_touch(tab, "[aria-label='{touched}']")
  tab.finger_up()
  slid_to = tab.value(touched)
  tab.tap("Stuck? Ask the foreman")
  expect tab.value(touched) == slid_to and slid_to != "123"
  expected = if touched == its_slider { slid_to } else { "123" }
  expect tab.value(field) == expected and tab.value(its_slider) == expected
}
