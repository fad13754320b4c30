import test_tabs { css, open_tab }
import ../helpers { enter, open_mountain, run_with }

with test_tabs

test "a friend opens the very plan that was copied" {
  tab = open_tab("/")
  open_mountain(tab, "Mirror Lake")
  tab.click("Add a trip")
  tab.click("Copy a link to this railway")
  query = tab.copied()?.cut('?').1 else panic("no link was copied")
  expect query == "plan=lake_12_28_52_88_144_218_302_280_50_70"

  friend = open_tab("/?{query}", browser: "friend")
  expect friend.texts(css(".brief h2")) == ["Mirror Lake"]
  expect friend.value("Liters for trip 1") == "70"
}

test "a shared plan can be run and undone, and a reload doesn't bring it back" {
  tab = open_tab("/")
  enter(tab, "Liters in the tank", "123")
  tab.visit("/?plan=meadow_13_75_99_144_186_212_261_274")
  tab.click("Release the brake")
  tab.click("Skip to the end")
  expect tab.texts(css(".goals .met b")) == ["274 L", "25.8 s", "684 fr"]
  tab.click("Undo")
  tab.reload()
  expect tab.value("Liters in the tank") == "123"
}

test "a damaged link says so, and leaves the plan alone" {
  tab = open_tab("/?plan=meadow_13_75")
  expect tab.is_visible("That link doesn't hold a railway that can be built.")
  expect tab.is_disabled("Start over")
}

test "looking at a friend's railway doesn't cost the player their own" {
  tab = open_tab("/")
  enter(tab, "Liters in the tank", "123")
  tab.visit("/?plan=meadow_13_75_99_144_186_212_261_274")
  tab.reload()
  expect tab.value("Liters in the tank") == "123"
}

test "Undo still brings back the player's own railway after a look at another mountain" {
  tab = open_tab("/")
  enter(tab, "Liters in the tank", "123")
  tab.visit("/?plan=meadow_13_75_99_144_186_212_261_274")
  tab.click("One liter more")
  for title in ["Mirror Lake", "Cowbell Meadow"] { open_mountain(tab, title) }
  for _ in 0..2 { tab.press("ctrl+z") }
  expect tab.value("Liters in the tank") == "123"
}

test "a friend's railway stays in its tab while the player works on their own in another" {
  own = open_tab("/")
  shared = open_tab("/?plan=meadow_13_75_99_144_186_212_261_274")
  own.click("One liter more")
  expect own.value("Liters in the tank") == "201" and shared.value("Liters in the tank") == "274"
  shared.click("Undo")
  expect shared.value("Liters in the tank") == "201"
}

test "a change to a friend's railway is saved, and undoing it saves the player's own again" {
  (key, kept) = each(("tab", "275"), ("ctrl+z", "200"))
  tab = open_tab("/?plan=meadow_13_75_99_144_186_212_261_274")
  tab.click("One liter more")
  tab.press(key)
  tab.reload()
  expect tab.value("Liters in the tank") == kept
}
