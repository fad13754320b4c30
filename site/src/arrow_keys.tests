// On Cowbell Meadow, post 4 begins 15 m up.
import test_tabs { becomes_true, css, open_tab, wait }
import ./helpers { lake_with_trip, post_height }

with test_tabs

test "the arrow keys move a post, and Start over can be undone" {
  tab = open_tab("/")
  expect tab.texts(css(".track-length")) == ["93.0 m"]
  tab.press_in(css("[aria-label='Post 4']"), "shift+up")
  tab.press("down")
  expect post_height(tab, 4) == "15.9 m"
  tab.click("Start over")
  expect post_height(tab, 4) == "15.0 m"
  tab.press("ctrl+z")
  expect post_height(tab, 4) == "15.9 m"
}

test "an arrow with Alt, Ctrl or Meta doesn't move a post" {
  tab = open_tab("/")
  tab.focus(css("[aria-label='Post 4']"))
  for key in ["alt+left", "ctrl+down", "meta+right", "alt+shift+up"] {
    tab.press(key)
    expect post_height(tab, 4) == "15.0 m" and tab.is_disabled("Undo")
  }

  tab.press("shift+up")
  expect post_height(tab, 4) == "16.0 m"
}

test "Alt+Right leaves a graph's figures as they were" {
  tab = lake_with_trip()
  for _ in 0..2 { tab.press_in(css(".pull-graph .plot"), "shift+right") }
  tab.press("alt+right")
  expect tab.texts(css(".pull-graph .key b")) == ["8.36 kN", "1.93 kN"]
}

test "Alt+Down is left to the browser, which scrolls, and a plain arrow isn't" {
  tab = open_tab("/")
  tab.resize(390, 400)
  tab.focus(each("Post 4", "Graph of the pulls"))
  top = tab.bounding_box(css(".page")).y
  tab.press("down")
  wait(1s)
  expect tab.bounding_box(css(".page")).y == top
  tab.press("alt+down")
  expect becomes_true(10s, () => tab.bounding_box(css(".page")).y < top)
}
