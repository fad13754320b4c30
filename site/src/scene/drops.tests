import ../rules/helpers { crowded_plan }
import ../rules/mountain { Mountain }
import ../rules/rig { Place }

// On a phone, a drop with its outline reaches 24 to each side, 38 up and 26 down.
test "on any track, drops are apart, in the picture, and near their trips in the same order" (
  on: Mountain,
  seed: u32,
  around: Place,
) {
  plan = crowded_plan(on, seed, around)
  track = plan.track(on.site())
  middles = place(track, plan.trips)
  expect middles.size == plan.trips.size
  for i, trip in plan.trips {
    expect 24.0 <= middles[i].x <= 1176.0 and 38.0 <= middles[i].y <= 614.0
    expect middles[i].x.is_near(drawing.spot(track.points[500 - trip.place * 5]).x, 115.0)
    for j, other in plan.trips[..i] {
      toward_summit = middles[i].x - middles[j].x
      expect if trip.place < other.place { toward_summit > 48.0 } else { toward_summit < -48.0 }
    }
  }
}

test "a drop that has room hangs straight under its trip" (on: Mountain, seed: u32) {
  track = helpers.generated_plan(on, seed).track(on.site())
  trips = [
    Trip { place: 50, liters: 1 },
    Trip { place: 70, liters: 1 },
    Trip { place: 10, liters: 1 },
  ]
  expect place(track, trips)
    == [250, 150, 450].map(it => drawing.spot(track.points[it]).plus(0.0, 46.0))
}
