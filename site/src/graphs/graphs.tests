// The figures here come from a separate model of Mirror Lake's first track, which is 97.97 m long.
import test_tabs { BrowserTab, css, open_tab }
import ../helpers { lake_with_trip, open_mountain, run_with, three_trips_link }

with test_tabs

// Reads a line back in the graph's own units, by the labels on its axis.
fn read_line(tab: BrowserTab, graph: Str, line: Str) -> List<F64> {
  ticks = tab.texts(css("{graph} .up")).filter_map(it => it.to_float())
  points = tab.attribute(css("{graph} {line}"), "points") else panic("there's no such line")
  heights = points.split(' ').list().filter_map(point => (try point.cut(',').1).to_float())
  heights.map(y => ticks[0] + (150.0 - y) / 138.0 * (ticks[ticks.size - 1] - ticks[0]))
}

test "both pulls are forecast before a run, with the trip counted in" {
  tab = lake_with_trip()
  water = read_line(tab, ".pull-graph", ".water .forecast")
  piano = read_line(tab, ".pull-graph", ".load .forecast")
  expect water[100].is_near(8.36, 0.01) and piano[100].is_near(1.933, 0.01)
  expect water[400].is_near(1.907, 0.01) and piano[400].is_near(7.228, 0.01)
  expect tab.texts(css(".key")) == ["Tank 7.83 kN", "Piano 1.37 kN", "This run –"]
}

test "a crash is graphed over the limit, and kept to compare with the next run" {
  tab = lake_with_trip()
  run_with(tab, 500)
  expect read_line(tab, ".speed-graph", ".trace")[500].is_near(6.06, 0.02)
  expect tab.texts(css(".speed-graph .up")) == ["0", "5", "10", "15"]
  expect tab.attribute(css(".speed-graph .limit"), "y1") == "122.4"
  expect tab.texts(css(".pull-graph .end-mark")) == ["hit the buffers"]

  tab.click("One liter less")
  expect read_line(tab, ".speed-graph", ".trace") == [] and tab.count(css(".end-mark")) == 0
  expect read_line(tab, ".speed-graph", "polyline.earlier")[500].is_near(6.06, 0.02)
}

test "the lines stop where the piano stalled" {
  tab = open_tab("/")
  open_mountain(tab, "Mirror Lake")
  run_with(tab, 280)
  expect read_line(tab, ".pull-graph", ".water .trace").size == 482
  expect read_line(tab, ".speed-graph", ".trace")[481..] == [0.0]
  expect tab.attribute(css(".pull-graph .end-mark.stalled"), "transform") == "translate(409.2 0)"
}

test "the keys and the pointer read a graph, and show both cars at that moment" {
  tab = lake_with_trip()
  for _ in 0..2 { tab.press_in(css(".pull-graph .plot"), "shift+right") }
  expect tab.texts(css(".pull-graph .key b")) == ["8.36 kN", "1.93 kN"]
  piano_spot = tab.attribute(css(".ghosts .piano-car"), "transform")

  tab.point_at(css(".pull-graph .plot"), 346.0, 80.0)
  expect tab.texts(css(".pull-graph .key b")) == ["1.91 kN", "7.23 kN"]
  expect tab.attribute(css(".ghosts .tank-car"), "transform") == piano_spot
  tab.hover("Release the brake")
  expect tab.count(css(".ghosts")) == 0
}

test "the shading fills the gap, in the color of the car that's winning" {
  tab = lake_with_trip()
  blue = read_line(tab, ".pull-graph", ".water .lead")
  red = read_line(tab, ".pull-graph", ".load .lead")

  // Each shape goes out along its top, and comes back along its bottom.
  expect (blue[100] - blue[1001 - 100]).is_near(6.427, 0.02) and red[100] == red[1001 - 100]
  expect (red[400] - red[1001 - 400]).is_near(5.321, 0.02) and blue[400] == blue[1001 - 400]
}

test "distances are marked along the rails, and not across the map" {
  tab = lake_with_trip()
  x = tab.attribute(css(".pull-graph .along", text: "80 m"), "x")?.to_float() else panic("no mark")
  expect x.is_near(34.0 + 390.0 * 80.0 / 97.97, 0.1)
}

test "both graphs mark each trip where the tank strikes it, and follow a change" {
  tab = lake_with_trip()
  tab.type("Place of trip 1", "80")
  for graph in [".pull-graph", ".speed-graph"] {
    expect tab.texts(css("{graph} .trip-mark text")) == ["1"]
    expect tab.attribute(css("{graph} .trip-mark path"), "d") == "M346.0 150V46L346 35"
  }

  tab.click("Remove trip 1")
  expect tab.count(css(".trip-mark")) == 0
}

test "the numbers of close trips are apart, in the graph, and clear of how the run ended" {
  set_time_limit(120s)
  (places, from_right) = each(([60, 60, 61], "321"), ([1, 1, 1], "321"), ([99, 98, 99], "312"))
  tab = open_tab(three_trips_link(places))
  tab.resize(390, 800)
  run_with(tab, 1152)
  for graph in [".pull-graph", ".speed-graph"] {
    expect tab.texts(css("{graph} .trip-mark text")).join("") == from_right
    (plot, end_mark) =
      (tab.bounding_box(css("{graph} .plot")), tab.bounding_box(css("{graph} .end-mark text")))
    badges = tab.bounding_boxes(css("{graph} .trip-mark circle"))
    for i, badge in badges {
      expect badges[..i].all(other => badge.x + badge.width <= other.x)
        and not badge.overlaps(end_mark)
      expect plot.x <= badge.x and badge.x + badge.width <= plot.x + plot.width
    }
  }
}
