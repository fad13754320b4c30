import test_tabs { css, open_tab, wait }
import ../helpers { enter, open_mountain, post_height, verdict }

with test_tabs

test "a change in one tab doesn't wipe out the track that was shaped in another" {
  (first, second) = (open_tab("/"), open_tab("/"))
  first.press_in(css("[aria-label='Post 4']"), "shift+up")
  second.click("One liter more")
  first.reload()
  expect post_height(first, 4) == "16.0 m" and first.value("Liters in the tank") == "201"
}

test "Undo never takes back another tab's work, and outlasts its work on other mountains" {
  (first, second) = (open_tab("/"), open_tab("/"))
  enter(first, "Liters in the tank", "123")
  enter(second, "Liters in the tank", "321")
  expect first.value("Liters in the tank") == "321" and first.is_disabled("Undo")
  open_mountain(first, "Mirror Lake")
  first.click("One liter more")
  second.click("Undo")
  expect second.value("Liters in the tank") == "123"
}

test "a change in another tab calls off a run of the old plan" {
  (first, second) = (open_tab("/"), open_tab("/"))
  first.click("Turn the sound off")
  enter(first, "Liters in the tank", "310")
  first.click("Release the brake")
  expect first.is_visible("Skip to the end")
  second.click("One liter more")
  wait(20s)
  expect verdict(first) == [] and first.value("Liters in the tank") == "311"
}
