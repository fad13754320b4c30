// Two tabs of one browser, which share each mountain's plan and its best.
import test_tabs { css, open_tab, wait }
import ../helpers {
  enter, open_mountain, plan_json, post_height, save_unheard, stars_shown, verdict,
}

with test_tabs

test "a change in one tab doesn't wipe out the track that was shaped in another" {
  (first, second) = (open_tab("/"), open_tab("/"))
  first.press_in(css("[aria-label='Post 4']"), "shift+up")
  second.click("One liter more")
  first.reload()
  expect post_height(first, 4) == "16.0 m" and first.value("Liters in the tank") == "201"
}

test "Undo never takes back another tab's work, and outlasts its work on other mountains" {
  (first, second) = (open_tab("/"), open_tab("/"))
  enter(first, "Liters in the tank", "123")
  enter(second, "Liters in the tank", "321")
  expect first.value("Liters in the tank") == "321" and first.is_disabled("Undo")
  open_mountain(first, "Mirror Lake")
  first.click("One liter more")
  second.click("Undo")
  expect second.value("Liters in the tank") == "123"
}

test "a change in another tab calls off a run of the old plan" {
  (first, second) = (open_tab("/"), open_tab("/"))
  first.click("Turn the sound off")
  enter(first, "Liters in the tank", "310")
  first.click("Release the brake")
  expect first.is_visible("Skip to the end")
  second.click("One liter more")
  wait(20s)
  expect verdict(first) == [] and first.value("Liters in the tank") == "311"
}

test "a tab that missed another's save takes it up at its own next change" {
  tab = open_tab("/")
  save_unheard(tab, "lake", plan_json(123, heights: "12,28,52,88,144,218,302"))
  tab.click("One liter more")
  expect tab.value("Liters in the tank") == "201" and tab.is_enabled("Undo")
  open_mountain(tab, "Mirror Lake")
  expect tab.value("Liters in the tank") == "123"
}

test "a run doesn't count if its plan was saved over, though its tab missed that" {
  tab = open_tab("/")
  tab.click("Turn the sound off")
  enter(tab, "Liters in the tank", "310")
  tab.click("Release the brake")
  save_unheard(tab, "meadow", plan_json(123))
  tab.click("Skip to the end")
  expect verdict(tab) == [] and tab.count(css(".tick")) == 0
  expect tab.value("Liters in the tank") == "123"
}

test "two tabs that play at once keep each other's stars" {
  set_time_limit(120s)
  (first, second) = (open_tab("/"), open_tab("/"))
  open_mountain(second, "Mirror Lake")
  for (tab, liters) in [(first, "310"), (second, "350")] {
    tab.set_frame_rate(5)
    enter(tab, "Liters in the tank", liters)
    tab.click("Release the brake")
  }

  wait(13s)
  expect stars_shown(first) == 4 and stars_shown(second) == 4
  expect first.value("Liters in the tank") == "310"
}
