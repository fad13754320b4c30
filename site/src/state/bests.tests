// Each mountain's best delivery, its stars and the tally.
import test_tabs { BrowserTab, css, open_blank_tab, open_tab, wait }
import ../helpers {
  enter, friends_link, open_mountain, plan_json, record_json, run_with, solved_stairs_link,
  stars_shown, take_over,
}

with test_tabs

test "only a delivery is recorded, and a later crash doesn't undo it" {
  tab = open_tab("/")
  run_with(tab, 400)
  expect tab.count(css(".tick")) == 0
  run_with(tab, 310)
  run_with(tab, 400)
  tab.reload()
  expect tab.count(css(".tick")) == 1 and stars_shown(tab) == 2
  tab.click("Go back to my best plan")
  expect tab.value("Liters in the tank") == "310"
}

test "a run that's left partway earns nothing, on either mountain" {
  tab = open_tab("/")
  enter(tab, "Liters in the tank", "310")
  tab.click("Release the brake")
  wait(1s)
  open_mountain(tab, "Mirror Lake")
  wait(20s)
  expect stars_shown(tab) == 0
}

test "a delivery with a full tank can be read back" {
  tab = open_tab("/")
  tab.click("Add a trip")
  tab.type("Place of trip 1", "60")
  enter(tab, "Liters for trip 1", "500")
  run_with(tab, 500)
  expect tab.is_visible("Delivered at 1.25 m/s")
  expect tab.texts(css(".goals .met b")) == ["29.7 s", "66 fr"]

  tab.reload()
  expect tab.count(css(".tick")) == 1 and stars_shown(tab) == 2
  for button in ["Start over", "Go back to my best plan"] { tab.click(button) }
  expect tab.value("Liters in the tank") == "500" and tab.value("Liters for trip 1") == "500"
  expect tab.texts(css(".trip-distance")) == ["55.8 m"]
}

// Opens the page with a best that was written by hand, on Cowbell Meadow's first track. There,
// 200 L never moves the cars, 310 L earns two stars, 400 L crashes, and 501 L is too much to hold.
fn open_with_best(liters: Int, stars: Int) -> BrowserTab {
  tab = open_blank_tab()
  best = `{"plan":P,"stars":S}`.replace("P", plan_json(liters)).replace("S", "{stars}")
  tab.store(:local, "bests", record_json("meadow", best))

  // With no sound, these tests don't need a real browser.
  tab.store(:local, "muted", "true")
  tab.visit("/")
  tab
}

test "a saved best that doesn't deliver isn't shown, and doesn't keep out a real one" {
  tab = open_with_best(each(200, 400, 501), each(99, -1))
  expect tab.count(css(".tick")) == 0 and stars_shown(tab) == 0
  expect not tab.is_visible("Go back to my best plan")
  run_with(tab, 310)
  tab.reload()
  expect tab.count(css(".tick")) == 1 and stars_shown(tab) == 2
  expect tab.is_visible("Go back to my best plan")
}

test "a saved best has the stars that its plan earns, and can be beaten" {
  tab = open_with_best(310, each(0, 2, 3, 99))
  expect tab.name_of(css("[aria-selected=true] .stars")) == "2 of 3 stars"
  take_over(tab, friends_link)
  run_with(tab, 274)
  expect stars_shown(tab) == 3 and tab.is_disabled("Go back to my best plan")
}

test "a delivery with fewer stars leaves the best plan, and one with as many replaces it" {
  tab = open_with_best(310, 2)
  run_with(tab, 311)
  expect tab.is_disabled("Go back to my best plan")
  take_over(tab, friends_link)
  run_with(tab, 274)
  tab.click("Start over")
  run_with(tab, 310)
  tab.click("Go back to my best plan")
  expect stars_shown(tab) == 3 and tab.value("Liters in the tank") == "274"
}

test "the last delivery totals up all the mountains" {
  tab = open_tab("/")
  run_with(tab, 310)
  take_over(tab, solved_stairs_link)
  run_with(tab, 1152)
  expect tab.texts(css(".tally")) == ["2 of 6 pianos delivered, for 5 stars"]
  expect tab.texts(css(".splash text")) == ["−318 L", "−654 L", "−180 L"]
}

test "the final tally counts only what the saved plans earn" {
  (liters, tally) = each(
    (200, "1 of 6 pianos delivered, for 3 stars"),
    (310, "2 of 6 pianos delivered, for 5 stars"),
  )
  tab = open_with_best(liters, 99)
  take_over(tab, solved_stairs_link)
  run_with(tab, 1152)
  expect tab.texts(css(".tally")) == [tally]
}
