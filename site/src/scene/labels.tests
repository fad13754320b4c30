import ../rules/helpers { crowded_plan, generated_plan }
import ../rules/mountain { Mountain }
import ../rules/rig { Place, Trip }

type Gap = Int where 1 <= it <= 12

fn evenly_spaced(on: Mountain, seed: u32, last: Place, gap: Gap) -> Plan {
  site = on.site()
  trips = List.filled_by(site.most_trips, i => Trip { place: max(last - i * gap, 1), liters: 1 })
  Plan { ..generated_plan(on, seed), liters: site.tank, trips }
}

fn expect_room(on: Mountain, crowded: Plan) {
  site = on.site()
  (track, splashes) = (crowded.track(site), rig.splashes(site.tank, crowded.trips, 500))
  for i, middle in place(splashes, crowded, site, track) {
    badge = drawing.spot(track.points[splashes[i].tank_at]).plus(0.0, 46.0)
    expect (middle.x - badge.x).hypot(middle.y - badge.y) < 180.0

    // A label is 82 by 24. On a phone, a drop reaches 22 to each side, 36 up and 24 down.
    for it in drops.place(track, crowded.trips) {
      expect (middle.x - it.x).abs() > 63.0 or not (-48.0 <= middle.y - it.y <= 36.0)
    }
  }
}

test "on any track, every label finds room near its own trip" (
  on: Mountain,
  seed: u32,
  last: Place,
  gap: Gap,
) {
  expect_room(on, evenly_spaced(on, seed, last, gap))
  expect_room(on, crowded_plan(on, seed, last))
}

test "labels find room in the valley, where the drops fill the space below the rails" {
  on = each(Mountain.knuckle, Mountain.staircase)
  expect_room(on, evenly_spaced(on, u32(each(0..5)), each(95..=99), 1))
}
