import test_tabs { css, open_tab }
import ../helpers { enter, open_mountain }

with test_tabs

test "the slider, the buttons, the field and the drawn tank agree" {
  tab = open_tab("/")
  tab.type("Fill the tank", "249")
  for button in ["One liter more", "One liter more", "One liter less"] { tab.click(button) }
  expect tab.value("Liters in the tank") == "250" and tab.value("Fill the tank") == "250"
  expect tab.attribute(css(".tank-water"), "height") == "15"
}

test "the tank takes only whole liters that fit, and its field shows what it really holds" {
  tab = open_tab("/")
  for (typed, held) in [
    ("12.5", "200"), ("", "200"), ("lots", "200"), ("900", "500"), ("901", "500"), ("-4", "0"),
  ] {
    enter(tab, "Liters in the tank", typed)
    expect tab.value("Liters in the tank") == held and tab.value("Fill the tank") == held
  }
}

test "trips are limited, and removing the first keeps the second's settings" {
  tab = open_tab("/")
  open_mountain(tab, "Devil's Gorge")
  tab.click("Add a trip")
  tab.click("Add a trip")
  expect tab.is_disabled("Add a trip") and tab.count(css(".handle.trip")) == 2
  enter(tab, "Liters for trip 2", "77")
  tab.click("Remove trip 1")
  expect tab.value("Liters for trip 1") == "77" and tab.value("Place of trip 1") == "75"
  expect tab.is_visible("1 of 2")
}

test "a new trip keeps more than 8% of the track from the others, and has a tenth of the tank" {
  (code, number, liters, place) = each(
    ("gorge_54_98_138_180_226_272_319_360_58_100", 2, "150", "75"),
    ("gorge_54_98_138_180_226_272_319_360_59_100", 2, "150", "50"),
    ("staircase_78_98_196_218_306_326_388_550_42_100_83_100", 3, "180", "25"),
    ("staircase_78_98_196_218_306_326_388_550_42_100_84_100", 3, "180", "75"),
  )
  tab = open_tab("/?plan={code}")
  tab.click("Add a trip")
  expect tab.value("Liters for trip {number}") == liters
  expect tab.value("Place of trip {number}") == place
  if code.starts_with("gorge") {
    expect tab.texts(css(".trip-distance"))[1] == (if place == "75" { "71.3 m" } else { "47.6 m" })
  }
}
