// The splashes' labels and the sign at the end of a run, as the page draws them.
import random
import test_tabs { BrowserTab, css, open_tab, wait }
import ../helpers {
  close_trips_link, gauges, run_for_foreman, run_with, stairs_link, surveyed, verdict,
}
import ./boxes { drawn, expect_in_the_clear, type_pixels }

with test_tabs

fn run_stairs(trips: Str) -> BrowserTab {
  tab = open_tab(stairs_link(1300, trips))
  run_with(tab, 1300)
  tab
}

fn splash_labels(tab: BrowserTab) -> List<Text> { tab.texts(css(".splash text")) }

test "trips at one place share a label, and the labels add up to the water dumped" {
  tab = run_stairs("70_600_60_500_60_500")
  expect splash_labels(tab) == ["−1000 L", "−300 L"]
  expect gauges(tab)[4..] == ["0 L", "1300 L"]
}

test "a trip that's set to nothing, or that finds the tank dry, makes no splash" {
  expect splash_labels(run_stairs("70_200_65_1800_10_0")) == ["−1300 L"]
}

test "a splash is drawn at its trip, and a trip beyond the stall makes none" {
  tab = run_stairs("5_1200_95_100")
  expect splash_labels(tab) == ["−1200 L"] and gauges(tab)[4..] == ["100 L", "1200 L"]

  // A trip's drop hangs 46 below the rails.
  expect tab.attribute(css(".trip.struck"), "transform") == "translate(943.5 212.8)"
  expect tab.attribute(css(".splash"), "transform") == "translate(943.5 166.8)"
}

test "the labels of neighboring trips can both be read" {
  tab = run_stairs("60_500_61_400")
  labels = tab.bounding_boxes(css(".splash text"))
  expect labels.size == 2 and not labels[0].overlaps(labels[1])
}

test "wherever the trips stand, each label is in the picture and hides no other figure" {
  set_time_limit(120s)
  first = each(1, 30, 60, 80, 92)
  var rng = random.new(u32(first))
  places = [first, first + 1 + rng.below(3), first + 4 + rng.below(4)]
  tab = run_stairs("{places[0]}_10_{places[1]}_100_{places[2]}_1100")
  for width in [1280, 720, 360] {
    tab.resize(width, 800)
    expect drawn(tab, ".splash text").size == 3
    expect_in_the_clear(tab, ".splash text", others: ".knob, .speed-sign circle, .gauges")
  }
}

const signs_and_labels = ".end-sign rect, .splash text"
const handles_and_figures = ".knob, .backing, .speed-sign circle"

test "on a phone, the labels and the sign have 10-pixel type, and hide no handle or strip" {
  set_time_limit(120s)
  tab = surveyed(close_trips_link)
  (liters, words) =
    each((1152, ["Stalled", "−972 L", "−180 L"]), (1800, ["Crash!", "−972 L", "−342 L"]))
  run_with(tab, liters)
  wait(3s)
  expect tab.texts(css(".end-sign text, .splash text")).join(" ") == words.join(" ")
  for width in [740, 390, 320] {
    tab.resize(width, 800)
    for word in words {
      expect type_pixels(tab, css(".scene text", text: word)) >= 10.0
    }

    expect tab.bounding_boxes(css(signs_and_labels)).all(it => it.height >= 10.0)
    expect_in_the_clear(tab, signs_and_labels, others: handles_and_figures)
  }
}

fn expect_whole_crash(tab: BrowserTab, label: Str) {
  expect tab.texts(css(".end-sign text, .splash text")) == ["Crash!", label, label, label]
  expect tab.count(css(".post .knob")) == 7 and tab.count(css(".trip .knob")) == 3
  expect not tab.has_text(css("body"), "Something went wrong")
  expect_in_the_clear(tab, signs_and_labels, others: handles_and_figures)
}

test "the picture stays when labels and strips crowd the summit on a phone" {
  set_time_limit(120s)
  (width, code, label, speed) = each(
    (360, "67_89_205_212_273_318_374_1800_17_100_15_100_18_100", "−100 L", "13.91"),
    (320, "45_160_195_234_270_295_390_1800_7_10_13_10_15_10", "−10 L", "15.07"),
    (280, "66_96_191_223_274_327_355_1300_8_10_11_10_3_10", "−10 L", "12.12"),
  )
  tab = surveyed("/?plan=staircase_{code}")
  tab.resize(width, 800)
  run_for_foreman(tab)
  expect verdict(tab) == ["Hit the buffers at {speed} m/s"]
  if width == 360 { expect tab.has_text(css(".remedy"), "at trip 3: 1011 L") }
  expect_whole_crash(tab, label)
  for _ in 0..2 {
    tab.click(css("#survey"))
    wait(3s)
    expect_whole_crash(tab, label)
  }
}
