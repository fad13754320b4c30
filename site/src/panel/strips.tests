import test_tabs { BrowserTab, css, open_blank_tab, open_tab, wait }
import ../helpers { begin_drag, close_trips_link, open_mountain, stars_on_record, surveyed }

with test_tabs

const whaleback_link = "/?plan=whaleback_10_119_140_185_216_248_302_721_72_866_50_0"

const whaleback_ranges: List<Text> = [
  "Delivers for 664–728 L.", "Delivers for 63.8–69.6 m.", "Delivers for 713–2400 L.",
  "Delivers for 1.0–95.7 m.", "Delivers for 0–209 L.",
]

fn ranges(tab: BrowserTab) -> List<Text> { tab.texts(css(".panel .ranges")) }

fn is_catching_up(tab: BrowserTab) -> Bool { tab.has_text(css(".survey"), "Surveying…") }

test "the survey is off at first, and is remembered across reloads and mountains" {
  tab = open_tab("/")
  wait(3s)
  expect not tab.is_checked(css("#survey")) and tab.count(css(".strip, .ranges, .legend")) == 0
  tab.click(css("#survey"))
  wait(3s)
  expect ranges(tab) == ["Delivers for 276–316 L."]

  tab.reload()
  open_mountain(tab, "Mirror Lake")
  wait(3s)
  expect tab.is_checked(css("#survey")) and ranges(tab) == ["Delivers for 336–366 L."]
  open_mountain(tab, "Granite Knuckle")
  wait(3s)
  expect ranges(tab) == ["No load delivers."]

  tab.click(css("#survey"))
  tab.reload()
  wait(3s)
  expect tab.count(css(".strip, .ranges, .legend")) == 0
}

test "surveying leaves the plan, Undo, the logbook and the stars alone" {
  tab = surveyed("/")
  expect tab.value("Fill the tank") == "200" and tab.is_disabled("Undo")
  expect tab.is_disabled("Start over") and stars_on_record(tab) is none
  expect tab.is_visible("Your runs on this mountain will be listed here.")
  expect tab.stored_keys(:local) == ["survey"]
}

test "the ranges come back after a drag is called off" {
  tab = surveyed(whaleback_link)
  expect ranges(tab) == whaleback_ranges
  begin_drag(tab, (545.0, 375.0), (545.0, 345.0))
  expect is_catching_up(tab) and tab.count(css(".strip .stretch")) == 0
  wait(3s)
  expect not is_catching_up(tab) and ranges(tab)[0] != whaleback_ranges[0]
  tab.press("escape")
  wait(3s)
  expect ranges(tab) == whaleback_ranges
}

test "while it catches up, only the strip of the control that moved is shown" {
  tab = surveyed(whaleback_link)
  tab.click("One liter more")
  expect ranges(tab) == [whaleback_ranges[0]] + List.filled(4, Text("Surveying…"))
  expect is_catching_up(tab) and tab.count(css(".trip-row .stretch")) == 0
}

test "one mountain's survey is never shown on another, whenever it's left" {
  set_time_limit(120s)
  tab = surveyed(whaleback_link)
  tab.click("One liter more")

  // These are before the work begins, in the middle of it, and after it.
  wait(each(0ms, 155ms, 1s))
  open_mountain(tab, "Cowbell Meadow")
  always(
    () => ranges(tab) == ["Delivers for 276–316 L."]
      or (ranges(tab) == ["Surveying…"] and tab.count(css(".strip .stretch")) == 0),
    () => wait(3s),
  )
  expect ranges(tab) == ["Delivers for 276–316 L."]
}

test "the survey follows a plan that another tab has changed, and Undo" {
  (tab, other) = (surveyed("/"), open_tab("/"))
  other.click("Add a trip")
  wait(3s)
  expect ranges(tab) == ranges(other) and ranges(tab).size == 3 and not is_catching_up(tab)
  other.click("Undo")
  wait(3s)
  expect ranges(tab) == ["Delivers for 276–316 L."]
}

// Touches a slider straight above the middle of a part of its strip, and reads it.
fn setting_above(tab: BrowserTab, id: Str, outcome: Str) -> Int {
  (slider, part) =
    (tab.bounding_box(css("#{id}")), tab.bounding_box(css("#{id} + .strip .{outcome}")))
  tab.finger_down(css("#{id}"), part.x + part.width / 2.0 - slider.x, slider.height / 2.0)
  tab.finger_up()
  tab.value(css("#{id}")).to_int() else panic("a slider has a number")
}

test "a strip lines up with its slider, at a desk and on a phone" {
  set_time_limit(120s)
  (tab, width) = (open_blank_tab(), each(1280, 390))
  if width == 390 { tab.add_touch_screen() }
  tab.resize(width, 1400)
  tab.visit("/")
  tab.click(css("#survey"))
  wait(3s)

  // These are the middles of 0–275, 317–500 and 276–316, and a pixel is about two liters.
  for (outcome, middle) in [("stalled", 138), ("crashed", 408), ("delivered", 296)] {
    expect (setting_above(tab, "load", outcome) - middle).abs() <= 2
  }
}

test "a single place that delivers can be seen and found on a phone" {
  tab = surveyed(close_trips_link)
  tab.resize(390, 1600)
  expect tab.texts(css("#place-1-ranges")) == ["Delivers at 67.2 m."]
  mark = tab.bounding_box(css("#place-1 + .strip .delivered"))
  expect mark.width >= 4.0 and mark.height >= 12.0 and not tab.overflows_horizontally(css("html"))
  expect setting_above(tab, "place-1", "delivered") == 68
}
