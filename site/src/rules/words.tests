import ./helpers { generated_plan }
import ./mountain { Mountain }
import ./plan { Plan }
import ./rig { Liters, Trip }
import ./survey

expect speed(305) == "3.05 m/s" and time(9.91) == "10.0 s" and force(-1234.6) == "-1.23 kN"

fn advice_on(chosen: Mountain, liters: Liters, trips: List<Trip>) -> Text {
  site = chosen.site()
  advice(Attempt(Plan { ..Plan.first(site), liters, trips }, chosen), site)
}

expect advice_on(:meadow, 310, []).contains("faster")

fn remedy_on(code: Str) -> (Text, Text) {
  (on, plan) = helpers.linked(code)
  (tried, offered) = (Attempt(plan, on), survey.make(plan, on).proposal)
  (remedy(tried, offered, false), remedy(tried, offered, true))
}

test "the foreman doesn't ask for more water when the tank has to start uphill" {
  expect remedy_on("meadow_37_75_113_150_188_225_320_200").0.starts_with("Lower Post 7.")
}

test "each control is named with its direction, and its setting comes only with the survey" {
  // This track is 93.0 m long, and its trip dumps 100 L halfway.
  (on, plan) = helpers.linked("meadow_37_75_113_150_188_225_262_200_50_100")
  (control, setting, bare, full) = each(
    (Control.load, 201, "Load more water", ": 201 L"),
    (Control.load, 199, "Load less water", ": 199 L"),
    (Control.trip_liters(0), 101, "Dump more at trip 1", ": 101 L"),
    (Control.trip_liters(0), 99, "Dump less at trip 1", ": 99 L"),
    (Control.trip_place(0), 80, "Move trip 1 later", ", to 74.4 m"),
    (Control.trip_place(0), 10, "Move trip 1 earlier", ", to 9.3 m"),
    (Control.post(2), 114, "Raise Post 3", " to 11.4 m"),
    (Control.post(2), 112, "Lower Post 3", " to 11.2 m"),
  )
  offered = Proposal {
    control,
    setting,
    ending: Ending { outcome: :crashed, steps: 500, speed: 405 },
  }

  expect remedy(Attempt(plan, on), offered, false) == "{bare}. That helps, but still crashes."
  expect remedy(Attempt(plan, on), offered, true)
    == "{bare}{full}. That helps, but still crashes at 4.05 m/s."
}

test "the speed or distance that the foreman promises is the one that the next run's headline gives" {
  set_time_limit(120s)
  on = each(Mountain.all)
  plan = generated_plan(on, u32(each(100..104) + 4 * Int(on)))
  offered = survey.make(plan, on).proposal else return
  next = headline(Attempt(offered.applied_to(plan, on.site()), on))
    .replace("Delivered", "delivers")
    .replace("Hit the buffers", "crashes")
    .replace("Stalled", "stalls")
  expect remedy(Attempt(plan, on), offered, true).ends_with(" {next}.")
}

test "pulls with the same figure are too evenly matched, and no others are" {
  expect advice_on(:meadow, 238, [])
    .starts_with("There the pulls are too evenly matched, at 3.54 kN each.")
  expect advice_on(:meadow, 236, [])
    .starts_with("There the piano pulls 3.54 kN, and the tank only 3.53 kN.")
  expect compare_pulls(force(1.0), force(-1.0)).contains("too evenly matched")
}

test "delivering ranges are listed lowest first, and heights below the valley can be read" {
  stretches = [
    Stretch { from: -10, to: -3, outcome: :delivered },
    Stretch { from: -2, to: 4, outcome: :crashed },
    Stretch { from: 5, to: 5, outcome: :delivered },
    Stretch { from: 6, to: 99, outcome: :stalled },
    Stretch { from: 100, to: 110, outcome: :delivered },
  ]
  expect delivering_ranges(Strip { control: :post(0), stretches }, Track([0.0, 30.0]))
    == "Delivers for -1.0 to -0.3 m, at 0.5 m and for 10.0–11.0 m."
}
