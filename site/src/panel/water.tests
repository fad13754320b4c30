import test_tabs { BrowserTab, css, open_tab }
import ../helpers { enter, gauges, open_mountain }

with test_tabs

test "the slider, the buttons, the field and the drawn tank agree" {
  tab = open_tab("/")
  tab.type("Fill the tank", "249")
  for button in ["One liter more", "One liter more", "One liter less"] { tab.click(button) }
  expect tab.value("Liters in the tank") == "250" and tab.value("Fill the tank") == "250"
  expect tab.attribute(css(".tank-water"), "height") == "15"
}

test "the tank takes only whole liters that fit, and its field shows what it really holds" {
  tab = open_tab("/")
  for (typed, held) in [
    ("12.5", "200"), ("", "200"), ("lots", "200"), ("900", "500"), ("901", "500"), ("-4", "0"),
  ] {
    enter(tab, "Liters in the tank", typed)
    expect tab.value("Liters in the tank") == held and tab.value("Fill the tank") == held
  }
}

test "trips are limited, and removing the first keeps the second's settings" {
  tab = open_tab("/")
  open_mountain(tab, "Devil's Gorge")
  tab.click("Add a trip")
  tab.click("Add a trip")
  expect tab.is_disabled("Add a trip") and tab.count(css(".handle.trip")) == 2
  enter(tab, "Liters for trip 2", "77")
  tab.click("Remove trip 1")
  expect tab.value("Liters for trip 1") == "77" and tab.value("Place of trip 1") == "75"
  expect tab.is_visible("1 of 2")
}

test "a slider's setting is saved as soon as it's let go" {
  tab = open_tab("/")
  tab.type("Fill the tank", "321")
  tab.reload()
  expect tab.value("Liters in the tank") == "321"
}

test "an interrupted touch on a slider doesn't leave a load that's shown but not saved" {
  tab = open_tab("/")
  tab.finger_down("Fill the tank", 85.0, 8.0)
  tab.finger_move("Fill the tank", 160.0, 8.0)
  expect tab.value("Liters in the tank") != "200"
  tab.cancel_touch()
  shown = tab.value("Liters in the tank")
  tab.reload()
  expect tab.value("Liters in the tank") == shown
}

test "a number that was left in the field doesn't overrule a later touch on the slider" {
  tab = open_tab("/")
  tab.type("Liters in the tank", "123")
  tab.finger_down("Fill the tank", 85.0, 8.0)
  tab.finger_move("Fill the tank", 250.0, 8.0)
  tab.finger_up()
  tab.tap("Release the brake")
  expect gauges(tab)[4] == "500 L"
}

// Drags a slider that's held until it shows just this setting.
fn slide_to(tab: BrowserTab, slider: Str, setting: Int) {
  var low = 0.0, high = tab.bounding_box(slider).width
  for _ in 0..16 {
    x = (low + high) / 2.0
    tab.point_at(slider, x, 8.0)
    shown = tab.value(slider).to_int() else panic("a slider holds a number")
    if shown == setting { return }
    if (shown < setting) == (slider == "Place of trip 1") { high = x } else { low = x }
  }

  panic("{slider} never showed {setting}")
}

test "a slider that's dragged back to where it began, after R, is saved and can be undone" {
  set_time_limit(120s)
  (slider, first, other) =
    each(("Fill the tank", 200, 300), ("Place of trip 1", 50, 70), ("Size of trip 1", 50, 250))
  tab = open_tab("/")
  if slider != "Fill the tank" { tab.click("Add a trip") }
  tab.hover(slider)
  tab.pointer_down()
  slide_to(tab, slider, other)
  tab.press("r")
  slide_to(tab, slider, first)
  tab.pointer_up()
  expect tab.value(slider) == "{first}"

  if each(true, false) {
    tab.reload()
    expect tab.value(slider) == "{first}"
  } else {
    for earlier in [other, first] {
      tab.click("Undo")
      expect tab.value(slider) == "{earlier}"
    }
  }
}
