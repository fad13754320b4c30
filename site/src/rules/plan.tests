import ./mountain { Mountain }

// A plan for each mountain that meets all of its goals.
pub fn solution(mountain: Mountain) -> Plan {
  match mountain {
    :meadow => plan([13, 75, 99, 144, 186, 212, 261], 274, [])
    :lake => plan([5, 10, 35, 82, 141, 219, 287], 502, [(72, 496)])
    :gorge => plan([53, 94, 60, 40, 147, 269, 297], 600, [(84, 498), (82, 540)])
    :whaleback => plan([10, 119, 140, 185, 216, 248, 302], 721, [(72, 866)])
    :knuckle => plan([20, 130, 168, 180, 199, 248, 327], 503, [])
    :staircase => plan([66, 96, 191, 223, 274, 327, 355], 1152, [(53, 318), (65, 654), (73, 342)])
  }
}

fn plan(heights: [Height; 7], liters: Liters, trips: [(Place, Liters)]) -> Plan {
  Plan { heights, liters, trips: trips.map(trip => Trip { place: trip.0, liters: trip.1 }) }
}

test "every mountain begins unsolved" {
  site = each(Mountain.all).site()
  expect Plan.first(site).fits(site)
  expect Plan.first(site).run(site).outcome == :stalled
}

test "every mountain has a plan that meets all three goals at once" {
  chosen = each(Mountain.all)
  (site, best) = (chosen.site(), solution(chosen))
  expect best.fits(site) and best.run(site).outcome == :delivered
  expect best.liters <= site.goals.liters and best.francs(site) <= site.goals.francs
  expect best.run(site).last().seconds <= F64(site.goals.seconds)
}

test "a change stops at the site's limits" {
  site = Mountain.meadow.site()
  var changed = Plan.first(site)
  changes: List<Change> = [
    :move_post(0, -5000), :move_post(6, 5000), :fill(501), :add_trip, :add_trip,
    :move_trip(0, 140), :set_trip(0, -3), :remove_trip(1),
  ]
  for change in changes { changed.apply(change, site) }
  expect changed == plan([-10, 75, 113, 150, 188, 225, 320], 500, [(99, 0)])
}

test "new trips stand apart, and the right one is removed" {
  site = Mountain.staircase.site()
  var changed = Plan.first(site)
  for _ in 0..3 { changed.apply(:add_trip, site) }
  changed.apply(:remove_trip(1), site)
  expect changed.trips.map(trip => Int(trip.place)) == [50, 25]
}

test "no mountain allows so many trips that a new one needs the last resort" {
  expect Mountain.all.all(on => on.site().most_trips <= 3)
  for one in 1..=99 {
    for other in 1..=99 {
      trips = [Trip { place: one, liters: 0 }, Trip { place: other, liters: 0 }]
      expect free_place(trips) is 25 | 50 | 75
    }
  }
}

test "a square meter of trestle costs 4 francs, and one of cutting 10" {
  flat = Site { ..Mountain.meadow.site(), ground: [0; 17] }

  // Moving one post by 2 m sweeps 22 m², since its neighbors are 11 m away.
  expect plan([0, 0, 0, 0, 0, 0, 0], 0, []).francs(flat) == 0
  expect plan([0, 0, 20, 0, 0, 0, 0], 0, []).francs(flat) == 88
  expect plan([0, 0, -20, 0, 0, 0, 0], 0, []).francs(flat) == 220
}

test "a change to one post or trip leaves the rest of the plan alone" {
  site = Mountain.staircase.site()
  var changed = solution(:staircase)
  changes: List<Change> = [:move_post(3, 200), :move_trip(2, -7), :set_trip(1, 1801), :fill(1)]
  for change in changes { changed.apply(change, site) }
  expect changed == plan([66, 96, 191, 200, 274, 327, 355], 1, [(53, 318), (65, 1800), (1, 342)])
  changed.apply(:remove_trip(0), site)
  expect changed == plan([66, 96, 191, 200, 274, 327, 355], 1, [(65, 1800), (1, 342)])
}
