import ./attempt { Attempt }
import ./plan { Plan }

// Lowers the posts by these decimeters, and dumps everything at the notch that's nearest to
// `dump_after` meters.
fn follow(on: Mountain, lowered: [Int; 7], liters: Int, dump_after: Int? = none) -> Attempt {
  site = on.site()
  var plan = Plan.first(site)
  for i, drop in lowered { plan.apply(:move_post(i, plan.heights[i] - drop), site) }
  expect of(on).contains(" {liters} L")
  plan.apply(:fill(liters), site)
  if dump_after is some(meters) {
    expect of(on).contains("about {meters} m")
    place = (100.0 * F64(meters) / plan.track(site).length).round().to_int_clamped()
    plan.apply(:add_trip, site)
    plan.apply(:move_trip(0, place), site)
    plan.apply(:set_trip(0, liters), site)
  }

  Attempt(plan, on)
}

test "every hint delivers its piano" {
  followed = [
    follow(:meadow, [0; 7], 300),
    follow(:lake, [0; 7], 350),
    follow(:lake, [0; 7], 500, dump_after: 70),
    follow(:gorge, [20, 20, 80, 80, 80, 20, 20], 435),
    follow(:whaleback, [30; 7], 750, dump_after: 61),
    follow(:knuckle, [0, 0, 0, 0, 40, 40, 0], 495),
    follow(:staircase, [0, 0, 0, 0, 999, 0, 999], 1300, dump_after: 62),
  ]
  for tried in followed { expect tried.run.outcome == :delivered }
  expect followed[2].run.last().seconds < followed[1].run.last().seconds
  expect follow(:meadow, [10; 7], 300).stars.has(:time)
}
