import test_tabs { css, open_tab }
import ../helpers { post_height }

with test_tabs

test "a change in one tab doesn't wipe out the track that was shaped in another" {
  (first, second) = (open_tab("/"), open_tab("/"))
  first.press_in(css("[aria-label='Post 4']"), "shift+up")
  second.click("One liter more")
  first.reload()
  expect post_height(first, 4) == "16.0 m" and first.value("Liters in the tank") == "201"
}
