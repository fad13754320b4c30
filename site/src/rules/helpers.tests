// Generated plans, which the rules' tests share.
import random
import ./control { Control }
import ./mountain { Mountain }
import ./plan { Plan, solution }
import ./plan_code
import ./rig { Place, Trip }

// How far a plan may be from the solution, as a share of the way to its limits.
const percents = [100, 30, 10, 3]

// Any plan within the mountain's limits can come out. Most of those stall at once, so three in four
// are drawn nearer to the mountain's solution, where the cars get far enough to dump and arrive.
pub fn generated_plan(on: Mountain, seed: u32) -> Plan {
  site = on.site()
  var rng = random.new(seed), drawn = solution(on)
  (spread, water_spread) = (percents[rng.below(4)], percents[rng.below(4)])
  for i, post in site.posts {
    anywhere = post.low + rng.below(post.high - post.low + 1)
    height = [post.low, post.high, anywhere, anywhere][rng.below(4)]
    drawn.heights[i] += (height - drawn.heights[i]) * spread / 100
  }

  drawn.liters += (rng.below(site.tank + 1) - drawn.liters) * water_spread / 100
  if rng.below(2) == 0 { drawn.trips.truncate(rng.below(site.most_trips)) }
  for _ in drawn.trips.size..rng.below(site.most_trips + 1) {
    var place = 1 + rng.below(99)
    if drawn.trips.last() is some(last) and rng.below(4) == 0 { place = last.place }
    drawn.trips.push(Trip { place, liters: rng.below(site.tank + 1) / (1 + rng.below(3)) })
  }

  drawn
}

// A generated plan with all the trips that its mountain allows, in any order, close to one place.
pub fn crowded_plan(on: Mountain, seed: u32, around: Place) -> Plan {
  var rng = random.new(seed), crowded = Plan { ..generated_plan(on, seed), trips: [] }
  spread = rng.below(8)
  for _ in 0..on.site().most_trips {
    place = (around - spread + rng.below(2 * spread + 1)).clamp(1, 99)
    crowded.trips.push(Trip { place, liters: 1 })
  }

  crowded
}

pub fn linked(code: Str) -> (Mountain, Plan) { plan_code.read(code) else panic("that's no plan") }

pub data SingleChange { control: Control, setting: Int, present: Int, plan: Plan }

// A plain model of all that the foreman tries, in the order of his controls.
pub fn single_changes(plan: Plan, on: Mountain) -> List<SingleChange> {
  site = on.site()
  var changes = List<SingleChange>()
  for liters in 0..=site.tank {
    changes.push(SingleChange {
      control: :load,
      setting: liters,
      present: plan.liters,
      plan: Plan { ..plan, liters },
    })
  }

  for i, trip in plan.trips {
    var other = copy plan
    for liters in 0..=site.tank {
      other.trips[i] = Trip { ..trip, liters }
      changes.push(SingleChange {
        control: :trip_liters(i),
        setting: liters,
        present: trip.liters,
        plan: other,
      })
    }

    for place in 1..=99 {
      other.trips[i] = Trip { ..trip, place }
      changes.push(SingleChange {
        control: :trip_place(i),
        setting: place,
        present: trip.place,
        plan: other,
      })
    }
  }

  if plan.trips.size < site.most_trips {
    var other = copy plan
    other.apply(:add_trip, site)
    for liters in 0..=site.tank {
      other.trips[plan.trips.size].liters = liters
      changes.push(SingleChange { control: :new_trip, setting: liters, present: 0, plan: other })
    }
  }

  for i, post in site.posts {
    var other = copy plan
    for height in post.low..=post.high {
      other.heights[i] = height
      changes.push(SingleChange {
        control: :post(i),
        setting: height,
        present: plan.heights[i],
        plan: other,
      })
    }
  }

  changes
}

test "on every mountain, generated plans deliver, stall and crash after a dump" {
  on = each(Mountain.all)
  plans = List.filled_by(300, seed => generated_plan(on, u32(seed)))
  expect plans.all(it => it.fits(on.site()))
  dumping = plans.map(it => it.run(on.site())).filter(it => it.last().rig.dumped > 0)
  expect Set.of(dumping.map(it => it.outcome)).size == 3 and dumping.size > 60
}
