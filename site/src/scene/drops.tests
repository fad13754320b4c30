import test_tabs { BrowserTab, css, open_tab }
import ../helpers { begin_drag, close_trips_link, three_trips_link }
import ../rules/helpers as plans { crowded_plan }
import ../rules/mountain { Mountain }
import ../rules/plan_code
import ../rules/rig { Place }
import ./boxes { drawn, expect_in_the_clear, joins, middle_of }

// On a phone, a drop with its outline reaches 24 to each side, 38 up and 26 down.
test "on any track, drops are apart, in the picture, and near their trips in the same order" (
  on: Mountain,
  seed: u32,
  around: Place,
) {
  plan = crowded_plan(on, seed, around)
  track = plan.track(on.site())
  middles = place(track, plan.trips)
  expect middles.size == plan.trips.size
  for i, trip in plan.trips {
    expect 24.0 <= middles[i].x <= 1176.0 and 38.0 <= middles[i].y <= 614.0
    expect middles[i].x.is_near(drawing.spot(track.points[500 - trip.place * 5]).x, 115.0)
    for j, other in plan.trips[..i] {
      toward_summit = middles[i].x - middles[j].x
      expect if trip.place < other.place { toward_summit > 48.0 } else { toward_summit < -48.0 }
    }
  }
}

test "a drop that has room hangs straight under its trip" (on: Mountain, seed: u32) {
  track = plans.generated_plan(on, seed).track(on.site())
  trips = [
    Trip { place: 50, liters: 1 },
    Trip { place: 70, liters: 1 },
    Trip { place: 10, liters: 1 },
  ]
  expect place(track, trips)
    == [250, 150, 450].map(it => drawing.spot(track.points[it]).plus(0.0, 46.0))
}

fn trip_places(tab: BrowserTab) -> List<Text> {
  List.filled_by(tab.count(css(".trip-row")), i => tab.value("Place of trip {i + 1}"))
}

fn expect_whole_drops(tab: BrowserTab) {
  expect drawn(tab, ".trip .knob").size == tab.count(css(".trip-row"))
  expect_in_the_clear(tab, ".trip .knob")
}

test "the drops of close trips are whole, apart and in the picture" with test_tabs {
  tab = open_tab(three_trips_link(each([60, 60, 61], [1, 1, 1], [99, 99, 99])))
  for width in [1280, 360] {
    tab.resize(width, 800)
    expect_whole_drops(tab)
  }
}

test "a press on one of three close drops changes nothing, and a drag moves that trip alone"
    with test_tabs {
  tab = open_tab(close_trips_link)
  tab.resize(each(1280, 360), 800)
  middles = drawn(tab, ".trip .knob").map(middle_of).map(it => (it.x, it.y))
  for middle in middles {
    begin_drag(tab, middle, middle)
    tab.pointer_up()
    expect trip_places(tab) == ["60", "60", "61"]
  }

  begin_drag(tab, middles[0], (middles[0].0 + 97.0, middles[0].1))
  tab.pointer_up()
  expect trip_places(tab) == ["50", "60", "61"]
}

// The tip, the sides and the foot of a drop, as shares of its box.
const drop_edges = [(0.5, 0.15), (0.12, 0.62), (0.88, 0.62), (0.5, 0.92)]

test "wherever the trips stand, each drop is whole, and a press on any part of it takes its trip"
    with test_tabs {
  set_time_limit(120s)
  (on, around) = each(
    (Mountain.staircase, 2),
    (Mountain.staircase, 13),
    (Mountain.staircase, 61),
    (Mountain.staircase, 98),
    (Mountain.gorge, 38),
    (Mountain.meadow, 50),
  )
  plan = crowded_plan(on, u32(around), around)
  tab = open_tab("/?plan={plan_code.write(on, plan)}")
  tab.resize(each(1280, 360), 800)
  expect_whole_drops(tab)
  stems = drawn(tab, ".trip .stem")
  for i, box in drawn(tab, ".trip .knob") {
    true_place = drawing.spot(plan.track(on.site()).points[500 - plan.trips[i].place * 5])
    middle = Spot { x: box.x + box.width / 2.0, y: box.y + box.height * 0.6 }
    expect joins(stems[i], middle, true_place)

    for (across, down) in drop_edges {
      (x, y) = (box.x + box.width * across, box.y + box.height * down)
      tab.point_at(css(".scene"), x, y)
      tab.pointer_down()
      expect tab.texts(css(".held text")) == ["{i + 1}"]

      // A trip only follows the pointer from side to side.
      tab.point_at(css(".scene"), x, y - 10.0)
      tab.pointer_up()
    }
  }

  expect trip_places(tab) == plan.trips.map(trip => "{trip.place}")
}
