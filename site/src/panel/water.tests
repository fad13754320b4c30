import test_tabs { css, open_tab }
import ../helpers { enter, open_mountain }

with test_tabs

test "the slider, the buttons, the field and the drawn tank agree" {
  tab = open_tab("/")
  tab.type("Fill the tank", "249")
  for button in ["One liter more", "One liter more", "One liter less"] { tab.click(button) }
  expect tab.value("Liters in the tank") == "250" and tab.value("Fill the tank") == "250"
  expect tab.attribute(css(".tank-water"), "height") == "15"
}

test "the tank takes only whole liters that fit, and its field shows what it really holds" {
  tab = open_tab("/")
  for (typed, held) in [
    ("12.5", "200"), ("", "200"), ("lots", "200"), ("900", "500"), ("901", "500"), ("-4", "0"),
  ] {
    enter(tab, "Liters in the tank", typed)
    expect tab.value("Liters in the tank") == held and tab.value("Fill the tank") == held
  }
}

test "trips are limited, and removing the first keeps the second's settings" {
  tab = open_tab("/")
  open_mountain(tab, "Devil's Gorge")
  tab.click("Add a trip")
  tab.click("Add a trip")
  expect tab.is_disabled("Add a trip") and tab.count(css(".handle.trip")) == 2
  enter(tab, "Liters for trip 2", "77")
  tab.click("Remove trip 1")
  expect tab.value("Liters for trip 1") == "77" and tab.value("Place of trip 1") == "75"
  expect tab.is_visible("1 of 2")
}
