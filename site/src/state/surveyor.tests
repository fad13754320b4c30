import test_tabs { BrowserTab, css, open_tab, wait }
import ../helpers {
  close_trips_link, enter, marks, open_mountain, plan_json, post_height, remedy, run_for_foreman,
  run_with, save_unheard, stars_on_record, surveyed, verdict,
}

with test_tabs

// Runs the plan on show, and gives the headline and what the foreman proposes.
fn run_and_ask(tab: BrowserTab) -> List<Text> {
  run_for_foreman(tab)
  verdict(tab) + remedy(tab)
}

test "Try it makes the change, but runs nothing and earns nothing" {
  set_time_limit(120s)
  tab = surveyed("/")
  enter(tab, "Liters in the tank", "400")
  expect run_and_ask(tab)
    == ["Hit the buffers at 5.63 m/s", "Load less water: 310 L. That delivers at 3.28 m/s."]
  expect tab.texts(css("#load-ranges")) == ["Delivers for 276–316 L."]
  tab.click("Try it")
  wait(3s)
  expect tab.value("Liters in the tank") == "310" and tab.is_visible("Release the brake")
  expect tab.count(css(".logbook tbody tr")) == 1 and stars_on_record(tab) is none
  tab.click("Undo")
  expect tab.value("Liters in the tank") == "400"
  enter(tab, "Liters in the tank", "316")
  expect run_and_ask(tab) == ["Delivered at 3.49 m/s"] and stars_on_record(tab) == 2
}

test "a round figure is given only with the survey on" {
  set_time_limit(120s)
  tab = open_tab("/")
  open_mountain(tab, "Mirror Lake")
  expect run_and_ask(tab)[1] == "Load more water. That delivers."
  tab.click(css("#survey"))
  expect remedy(tab) == ["Load more water: 340 L. That delivers at 1.10 m/s."]
  open_mountain(tab, "Cowbell Meadow")
  expect run_and_ask(tab)[1] == "Load more water: 280 L. That delivers at 1.84 m/s."
}

test "the figure that he gives, round or not, is the one that's tried, and arrives as he said" {
  set_time_limit(120s)
  (code, headline, change, field, liters, speed) = each(
    (
      "meadow_31_67_104_157_149_181_218_500_26_345",
      "Stalled after 45.7 m",
      "Dump less at trip 1",
      "Liters for trip 1",
      "290",
      "2.61",
    ),
    (
      "meadow_27_83_88_152_143_229_221_482_56_49",
      "Hit the buffers at 6.67 m/s",
      "Dump more at trip 1",
      "Liters for trip 1",
      "330",
      "3.37",
    ),
    // Here 710 L would stall.
    (
      "whaleback_19_117_140_188_223_253_300_789_72_866_72_539",
      "Hit the buffers at 4.34 m/s",
      "Load less water",
      "Liters in the tank",
      "715",
      "2.98",
    ),
  )
  tab = surveyed("/?plan={code}")
  expect run_and_ask(tab) == [headline, "{change}: {liters} L. That delivers at {speed} m/s."]
  tab.click("Try it")
  expect tab.value(field) == liters and run_and_ask(tab) == ["Delivered at {speed} m/s"]
}

test "the headline doesn't wait, and the figures and Try it come only with the survey" {
  set_time_limit(120s)
  tab = open_tab("/")
  open_mountain(tab, "Devil's Gorge")
  run_with(tab, 900)
  expect verdict(tab) + remedy(tab) == ["Hit the buffers at 10.36 m/s", "The foreman is thinking…"]
  wait(3s)
  expect remedy(tab) == ["Add a trip. That delivers."] and not tab.is_visible("Try it")
  expect tab.count(css(".stretch, .ranges")) == 0

  tab.click(css("#survey"))
  proposed: List<Text> = ["Add a trip of 790 L after 47.6 m. That delivers at 2.48 m/s."]
  expect remedy(tab) == proposed and tab.texts(css("#load-ranges")) == ["No load delivers."]
  tab.click("Try it")
  expect remedy(tab) == [] and not tab.is_visible("Try it")
  wait(3s)
  expect tab.value("Liters for trip 1") == "790" and tab.texts(css(".trip-distance")) == ["47.6 m"]
  expect tab.texts(css("#size-0-ranges")) == ["Delivers for 790–825 L."] and remedy(tab) == []

  tab.click("Undo")
  expect tab.count(css(".trip-row")) == 0 and remedy(tab) == proposed and tab.is_visible("Try it")
}

test "a post is lowered or raised to its nearest height that delivers" {
  set_time_limit(120s)
  tab = surveyed("/?plan=gorge_38_80_130_140_230_260_300_440")
  expect run_and_ask(tab)
    == ["Stalled after 32.5 m", "Lower Post 1 to 2.0 m. That delivers at 2.11 m/s."]
  tab.press_in("Post 1", "up")
  expect remedy(tab) == [] and run_and_ask(tab)[1].starts_with("Raise Post 1 to 5.6 m.")
}

test "three proposals in a row get the piano up Granite Knuckle" {
  set_time_limit(120s)
  tab = surveyed("/")
  open_mountain(tab, "Granite Knuckle")
  for (headline, proposed) in [
    ("Stalled after 15.6 m", "Lower Post 6 to 19.0 m. That helps, but still stalls after 36.1 m."),
    ("Stalled after 36.1 m", "Load more water: 763 L. That helps, but still crashes at 8.27 m/s."),
    ("Hit the buffers at 8.27 m/s", "Add a trip of 480 L after 51.9 m. That delivers at 2.29 m/s."),
  ] {
    expect run_and_ask(tab) == [headline, proposed]
    expect marks(tab).join("") == if proposed.contains("Post") { "6" } else { "" }
    tab.click("Try it")
    expect marks(tab) == []
  }

  expect run_and_ask(tab) == ["Delivered at 2.29 m/s"] and stars_on_record(tab) == 0
}

test "cars that never move may have no remedy, or pulls that are too evenly matched" {
  set_time_limit(120s)
  tab = surveyed("/")
  enter(tab, "Liters in the tank", "238")
  expect run_and_ask(tab)
    == ["The cars never moved", "Load more water: 280 L. That delivers at 1.84 m/s."]
  expect tab.has_text(css(".verdict"), "the pulls are too evenly matched")
  open_mountain(tab, "Giant's Stairs")
  expect run_and_ask(tab)
    == ["The cars never moved", "No single change helps. See “Stuck? Ask the foreman”."]
  expect not tab.is_visible("Try it")
}

test "a friend's railway becomes the player's own by Try it, and not by being surveyed" {
  set_time_limit(120s)
  tab = surveyed(close_trips_link)
  expect run_and_ask(tab)
    == ["Stalled after 92.8 m", "Load more water: 1300 L. That delivers at 0.89 m/s."]
  (is_tried, liters, height) = each((false, "550", "7.8 m"), (true, "1300", "6.6 m"))
  if is_tried { tab.click("Try it") }
  tab.reload()
  expect tab.value("Liters in the tank") == liters and post_height(tab, 1) == height
  expect stars_on_record(tab) is none
  if is_tried {
    expect run_and_ask(tab) == ["Delivered at 0.89 m/s"] and stars_on_record(tab) == 3
  }
}

test "there's no proposal after a delivery" {
  set_time_limit(120s)
  tab = surveyed("/?plan=whaleback_10_119_140_185_216_248_302_721_72_866_50_0")
  expect run_and_ask(tab) == ["Delivered at 2.81 m/s"] and not tab.is_visible("Try it")
}

test "a plan that's changed while the foreman thinks gets no proposal until it's back" {
  set_time_limit(120s)
  tab = open_tab("/")
  run_with(tab, 400)
  wait(each(0ms, 155ms))
  tab.click("One liter more")
  wait(3s)
  expect remedy(tab) == []
  tab.click("One liter less")
  wait(3s)
  expect remedy(tab) == ["Load less water. That delivers."]
}

test "Try it never overwrites a save of another tab's that this one hasn't heard of" {
  set_time_limit(120s)
  tab = surveyed("/")
  run_for_foreman(tab)
  save_unheard(tab, "meadow", plan_json(123, heights: "37,75,113,160,188,225,262"))
  tab.click("Try it")
  expect tab.value("Liters in the tank") == "123" and post_height(tab, 4) == "16.0 m"
}
