import test_tabs { css, open_tab }
import ../helpers { begin_drag, enter, gauges, open_mountain }

with test_tabs

test "the slider, the buttons, the field and the drawn tank agree" {
  tab = open_tab("/")
  tab.type("Fill the tank", "249")
  for button in ["One liter more", "One liter more", "One liter less"] { tab.click(button) }
  expect tab.value("Liters in the tank") == "250" and tab.value("Fill the tank") == "250"
  expect tab.attribute(css(".tank-water"), "height") == "15"
}

test "the tank takes only whole liters that fit, and its field shows what it really holds" {
  tab = open_tab("/")
  for (typed, held) in [
    ("12.5", "200"), ("", "200"), ("lots", "200"), ("900", "500"), ("901", "500"), ("-4", "0"),
  ] {
    enter(tab, "Liters in the tank", typed)
    expect tab.value("Liters in the tank") == held and tab.value("Fill the tank") == held
  }
}

test "trips are limited, and removing the first keeps the second's settings" {
  tab = open_tab("/")
  open_mountain(tab, "Devil's Gorge")
  tab.click("Add a trip")
  tab.click("Add a trip")
  expect tab.is_disabled("Add a trip") and tab.count(css(".handle.trip")) == 2
  enter(tab, "Liters for trip 2", "77")
  tab.click("Remove trip 1")
  expect tab.value("Liters for trip 1") == "77" and tab.value("Place of trip 1") == "75"
  expect tab.is_visible("1 of 2")
}

test "a trip is dragged along the track, and measured from the summit" {
  tab = open_tab("/")
  tab.click("Add a trip")
  expect tab.texts(css(".trip-distance")) == ["46.5 m"]
  begin_drag(tab, (545.0, 456.0), (281.0, 456.0))
  expect tab.texts(css(".trip-distance")) == ["74.4 m"]
  tab.point_at(css(".scene"), 5.0, 456.0)
  tab.pointer_up()
  expect tab.value("Place of trip 1") == "99"
  expect tab.attribute(css(".handle.trip"), "transform") == "translate(113.8 603.0)"
}

test "a slider's setting is saved as soon as it's let go" {
  tab = open_tab("/")
  tab.type("Fill the tank", "321")
  tab.reload()
  expect tab.value("Liters in the tank") == "321"
}

test "an interrupted touch on a slider doesn't leave a load that's shown but not saved" {
  tab = open_tab("/")
  tab.finger_down("Fill the tank", 85.0, 8.0)
  tab.finger_move("Fill the tank", 160.0, 8.0)
  expect tab.value("Liters in the tank") != "200"
  tab.cancel_touch()
  shown = tab.value("Liters in the tank")
  tab.reload()
  expect tab.value("Liters in the tank") == shown
}

test "a number that was left in the field doesn't overrule a later touch on the slider" {
  tab = open_tab("/")
  tab.type("Liters in the tank", "123")
  tab.finger_down("Fill the tank", 85.0, 8.0)
  tab.finger_move("Fill the tank", 250.0, 8.0)
  tab.finger_up()
  tab.tap("Release the brake")
  expect gauges(tab)[4] == "500 L"
}
