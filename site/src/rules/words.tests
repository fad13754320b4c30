import ./helpers { generated_plan }
import ./mountain { Mountain }
import ./plan { Plan }
import ./rig { Liters, Trip }

expect speed(305) == "3.05 m/s" and time(9.91) == "10.0 s" and force(-1234.6) == "-1.23 kN"

fn advice_on(chosen: Mountain, liters: Liters, trips: List<Trip>) -> Text {
  site = chosen.site()
  advice(Attempt(Plan { ..Plan.first(site), liters, trips }, chosen), site)
}

test "the foreman only suggests what can still be done" {
  expect advice_on(:knuckle, 700, []).contains("Add water")
  expect advice_on(:knuckle, 800, []).contains("The tank is full")
  expect advice_on(:meadow, 500, [Trip { place: 10, liters: 500 }]).contains("Dump later")
  expect advice_on(:meadow, 500, []).contains("add a trip")
  expect advice_on(:meadow, 500, [Trip { place: 99, liters: 500 }]).contains("dump it sooner")
  expect advice_on(:meadow, 500, [Trip { place: 99, liters: 5 }]).contains("dump more")
  expect advice_on(:meadow, 310, []).contains("faster")
}

test "the foreman doesn't ask for more water when the tank has to start uphill" {
  uphill = Plan { heights: [37, 75, 113, 150, 188, 225, 320], liters: 200, trips: [] }
  expect not advice(Attempt(uphill, :meadow), Mountain.meadow.site()).contains("Add water")
}

test "after a stall, following the foreman's advice on water gets the piano farther" (
  on: Mountain,
  seed: u32,
) {
  (site, tried) = (on.site(), Attempt(generated_plan(on, seed), on))
  said = advice(tried, site)
  var followed = copy tried.plan
  if said.contains("Add water") {
    followed.apply(:fill(site.tank), site)
  } else if said.contains("dump less") {
    for edit trip in followed.trips { trip.liters = 0 }
  } else {
    return
  }

  expect Attempt(followed, on).meters_climbed() > tried.meters_climbed()
}

test "pulls with the same figure are too evenly matched, and no others are" {
  expect advice_on(:meadow, 238, [])
    .starts_with("There the pulls are too evenly matched, at 3.54 kN each.")
  expect advice_on(:meadow, 236, [])
    .starts_with("There the piano pulls 3.54 kN, and the tank only 3.53 kN.")
  expect compare_pulls(force(1.0), force(-1.0)).contains("too evenly matched")
}

test "delivering ranges are listed lowest first, and heights below the valley can be read" {
  stretches = [
    Stretch { from: -10, to: -3, outcome: :delivered },
    Stretch { from: -2, to: 4, outcome: :crashed },
    Stretch { from: 5, to: 5, outcome: :delivered },
    Stretch { from: 6, to: 99, outcome: :stalled },
    Stretch { from: 100, to: 110, outcome: :delivered },
  ]
  expect delivering_ranges(Strip { control: :post(0), stretches }, Track([0.0, 30.0]))
    == "Delivers for -1.0 to -0.3 m, at 0.5 m and for 10.0–11.0 m."
}
