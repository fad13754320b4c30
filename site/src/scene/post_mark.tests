// The mark on the post that the foreman names.
import test_tabs { css, open_tab, wait }
import ../helpers {
  knuckle_link, marks, open_mountain, remedy, run_for_foreman, run_to_end, surveyed,
}
import ./boxes { drawn, joins, middle_of, type_pixels }
import ./drawing { Spot }

with test_tabs

test "a post's mark comes and goes with the proposal, even with the survey off" {
  set_time_limit(120s)
  tab = open_tab("/")
  open_mountain(tab, "Granite Knuckle")
  run_to_end(tab)
  expect remedy(tab) == ["The foreman is thinking…"] and marks(tab) == []
  wait(3s)
  expect remedy(tab) == ["Lower Post 6. That helps, but still stalls."] and marks(tab) == ["6"]
  tab.click("One liter more")
  expect marks(tab) == [] and tab.count(css(".post.named")) == 0
  tab.click("Undo")
  expect marks(tab) == ["6"] and tab.count(css(".post.named")) == 1
  tab.click("Release the brake")
  expect remedy(tab) == [] and marks(tab) == []
  tab.click("Skip to the end")
  expect marks(tab) == ["6"]
  open_mountain(tab, "Mirror Lake")
  expect marks(tab) == []
}

test "a survey marks no post of a plan that hasn't been run" {
  tab = surveyed(knuckle_link)
  expect tab.count(css(".post-strip")) == 7 and marks(tab) == []
}

test "the mark leads to the post that's named, can be read on a phone, and hides no handle" {
  set_time_limit(120s)
  (link, number, top) = each(
    (knuckle_link, "6", Spot { x: 765.0, y: 274.0 }),
    ("/?plan=gorge_38_80_130_140_230_260_300_440_85_0_88_0", "1", Spot { x: 215.0, y: 522.0 }),
  )
  tab = open_tab(link)
  if each(false, true) { tab.click(css("#survey")) }
  run_for_foreman(tab)
  expect tab.texts(css(".post-mark text")) == [number]
  expect tab.attribute(css(".post.named"), "aria-label") == "Post {number}"
  for width in [1280, 390, 280] {
    tab.resize(width, 800)
    expect type_pixels(tab, css(".post-mark text")) >= 10.0

    mark = drawn(tab, ".post-mark rect")[0]
    expect joins(drawn(tab, ".post-mark .tie")[0], middle_of(mark), top)
    others = drawn(tab, ".knob, .backing, .end-sign rect, .named text, .caption, .gauges")
    expect not others.any(it => it.overlaps(mark))
  }
}
