import test_tabs { BrowserTab, css, wait }
import ../helpers { begin_drag, open_mountain, surveyed }
import ./boxes { middle_of }

with test_tabs

const gorge_link = "/?plan=gorge_38_80_130_140_230_260_300_440"
const first_post = "Post 1: Delivers for 1.0–2.0 m and for 5.6–5.8 m."

fn listed(tab: BrowserTab) -> Text { tab.texts(css(".post-ranges"))[0] }

test "the post that has the focus lists its ranges, even while the arrows move it" {
  tab = surveyed(gorge_link)
  expect tab.texts(css("#load-ranges")) == ["No load delivers."]
  expect listed(tab).starts_with("Hold a post")
  tab.press_in("Post 2", "shift+tab")
  expect listed(tab) == first_post
  tab.press("up")
  expect listed(tab) == first_post and tab.count(css(".post-strip")) == 1
  tab.press("tab")
  expect listed(tab) == "Post 2: Surveying…"
  tab.focus("Release the brake")
  expect listed(tab).starts_with("Hold a post")
}

test "a post that's held lists its ranges, and keeps its strip as it's dragged" {
  tab = surveyed(gorge_link)
  tab.focus("Post 5")
  begin_drag(tab, (195.0, 522.0), (195.0, 503.0))
  expect listed(tab) == first_post and tab.count(css(".post-strip .delivered")) == 2
}

test "no post delivers on the meadow's first plan, and on Granite Knuckle's everything stalls" {
  tab = surveyed("/")
  expect tab.count(css(".post-strip")) == 7 and tab.count(css(".post-strip .delivered")) == 0
  tab.focus("Post 7")
  expect listed(tab) == "Post 7: No height delivers."
  open_mountain(tab, "Granite Knuckle")
  wait(3s)
  expect tab.count(css(".post-strip .stretch, .strip .stretch")) == 8
  expect tab.count(css(".post-strip .stalled, .strip .stalled")) == 8
  tab.click(css("#survey"))
  expect tab.count(css(".post-strip, .post-ranges")) == 0
}

test "a strip is level with its guide and clear of its knob, and a narrow range shows" {
  // Post 1 is in the middle of its range from 5.6 m to 5.8 m.
  tab = surveyed("/?plan=gorge_57_80_130_140_230_260_300_440")
  tab.resize(each(1280, 390), 800)
  (guides, strips) = (tab.bounding_boxes(css(".travel")), tab.bounding_boxes(css(".backing")))
  knobs = tab.bounding_boxes(css(".post .knob"))
  for i, guide in guides {
    expect middle_of(strips[i]).y.is_near(middle_of(guide).y, 0.5)
    expect strips[i].height.is_near(guide.height, 6.0) and not strips[i].overlaps(knobs[i])
  }

  mark = tab.bounding_boxes(css(".post-strip .delivered"))[1]
  pointer = tab.bounding_boxes(css(".post-strip .pointer"))[1]
  expect middle_of(mark).y.is_near(middle_of(knobs[0]).y, 0.5)
  expect middle_of(pointer).y.is_near(middle_of(knobs[0]).y, 0.5) and pointer.height >= 6.0
}
