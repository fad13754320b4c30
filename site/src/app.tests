import test_tabs { css, open_tab, wait }
import ./helpers {
  open_mountain, post_height, remedy, run_for_foreman, run_to_end, run_with, stars_on_record,
  verdict,
}

with test_tabs

test "a first piano is delivered just as README.md shows" {
  set_time_limit(120s)
  tab = open_tab("/")
  expect tab.has_text(css(".panel"), "Reach the platform below 3.50 m/s.")
  run_for_foreman(tab)
  expect verdict(tab) + remedy(tab) == ["The cars never moved", "Load more water. That delivers."]

  // Pressing the button is all that enters the number.
  expect tab.value("Liters in the tank") == "200"
  tab.type("Liters in the tank", "300")
  run_to_end(tab)
  expect verdict(tab) == ["Delivered at 2.88 m/s"] and stars_on_record(tab) == 2
  expect tab.texts(css(".goals .over span")) == ["Arrive within 30 s"]

  for post in 1..=7 { tab.press_in("Post {post}", "shift+down") }
  expect post_height(tab, 4) == "14.0 m"
  run_to_end(tab)
  expect stars_on_record(tab) == 3
}

test "the sound stays off once it's turned off" {
  tab = open_tab("/")
  tab.click("Turn the sound off")
  tab.reload()
  tab.click("Turn the sound on")
  expect tab.is_visible("Turn the sound off")
}

test "a hint stays hidden until it's asked for, on each mountain" {
  tab = open_tab("/")
  tab.click("Stuck? Ask the foreman")
  expect tab.has_text(css("details p"), "Load 300 L.")
  open_mountain(tab, "Mirror Lake")
  expect not tab.is_visible(css("details p"))
}

test "the shortcuts wait while the help is open" {
  tab = open_tab("/")
  tab.click("How to play")
  tab.press("r")
  wait(1s)
  tab.click("Back to the mountain")
  expect not tab.is_visible("The cars never moved")
  tab.press("r")
  wait(1s)
  expect tab.is_visible("The cars never moved")
}

test "the help explains the survey and the round figures" {
  tab = open_tab("/")
  tab.click("How to play")
  expect tab.has_text(css(".help"), "Switch on Survey, which costs no stars")
  expect tab.has_text(css(".help"), "rounds liters that deliver to the next multiple of 10 L")
}

test "the page fits a small phone" {
  tab = open_tab("/")
  tab.resize(340, 700)
  tab.click("Add a trip")
  run_with(tab, 500)
  expect not tab.overflows_horizontally(css("html, .panel, figcaption"))
}

test "nothing that's done at random breaks the page" {
  set_time_limit(180s)
  tab = open_tab("/")
  tab.set_frame_rate(5)
  tab.run_random_steps(80)
}
