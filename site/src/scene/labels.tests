import ../rules/helpers { generated_plan }
import ../rules/mountain { Mountain }
import ../rules/rig { Place, Trip }

type Gap = Int where 1 <= it <= 12

test "on any track, every label finds room near its own trip" (
  on: Mountain,
  seed: u32,
  last: Place,
  gap: Gap,
) {
  site = on.site()
  trips = List.filled_by(site.most_trips, i => Trip { place: max(last - i * gap, 1), liters: 1 })
  crowded = Plan { ..generated_plan(on, seed), liters: site.tank, trips }
  (track, splashes) = (crowded.track(site), rig.splashes(site.tank, crowded.trips, 500))
  for i, middle in place(splashes, crowded, site, track) {
    badge = drawing.spot(track.points[splashes[i].tank_at]).plus(0.0, 46.0)
    expect (middle.x - badge.x).hypot(middle.y - badge.y) < 180.0
  }
}
