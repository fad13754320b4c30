// The motion of generated plans on the six mountains, against an energy balance. That works from
// the rails' heights and the plan's own numbers, and shares no slope, pull or rig with the code.
import ./attempt { Attempt }
import ./helpers { generated_plan }
import ./mountain { Mountain }
import ./plan { Plan }
import ./pulls

// This is only for the rounding of floats.
const tolerance = 1e-9

// A trip's place is a percentage, and 1% is five steps.
fn liters_aboard(plan: Plan, step: Int) -> Int {
  struck = plan.trips.filter(trip => trip.place * 5 <= step)
  max(plan.liters - struck.sum(trip => Int(trip.liters)), 0)
}

// The square of the speed at every step, which is negative where the cars haven't the energy to be.
// Dumped water takes its own energy away, so a dump starts a new balance at the same speed.
fn squared_speeds(plan: Plan, on: Mountain) -> List<F64> {
  points = plan.track(on.site()).points
  piano_kg = F64(900 + on.site().order.piano_kg)
  var squares: List<F64> = [0.0], last_dump = 0
  for step in 1..=500 {
    tank_kg = F64(900 + liters_aboard(plan, last_dump))
    (tank_was, tank) = (points[500 - last_dump], points[500 - step])
    (piano_was, piano) = (points[last_dump], points[step])
    given = tank_kg * (tank_was.y - tank.y - 0.01 * (tank_was.x - tank.x))
    taken = piano_kg * (piano.y - piano_was.y + 0.01 * (piano.x - piano_was.x))
    squares.push(squares[last_dump] + 2.0 * 9.81 * (given - taken) / (tank_kg + piano_kg))
    if liters_aboard(plan, step) != liters_aboard(plan, last_dump) { last_dump = step }
  }

  squares
}

fn squared(centimeters: Int) -> F64 { F64(centimeters * centimeters) / 10_000.0 }

test "through every dump, the cars go as fast and as far as the energy allows" (
  on: Mountain,
  seed: u32,
) {
  plan = generated_plan(on, seed)
  (frames, squares) = (Attempt(plan, on).run.frames, squared_speeds(plan, on))
  for step, frame in frames {
    expect frame.rig.aboard == liters_aboard(plan, step)
    expect squares[step] > squared(frame.speed) - tolerance
    if step == frames.size - 1 and step < 500 {
      expect squares[step + 1] < tolerance
    } else {
      expect squares[step] < squared(frame.speed + 1) + tolerance
    }
  }
}

test "each step takes the time that its speeds need" (on: Mountain, seed: u32) {
  tried = Attempt(generated_plan(on, seed), on)
  frames = tried.run.frames
  expect frames[0].seconds == 0.0
  for step in 1..frames.size {
    seconds = frames[step].seconds - frames[step - 1].seconds
    expect seconds > 0.0
    if step == frames.size - 1 and step < 500 { break }

    // The speeds are rounded down, so the true mean is up to 1 cm/s more.
    shown_mean = F64(frames[step - 1].speed + frames[step].speed) / 2.0
    expect (100.0 * tried.track.length / 500.0 / seconds).is_near(shown_mean + 0.5, 0.501)
  }
}

test "the graphed pulls explain each change of speed, and each stall" (on: Mountain, seed: u32) {
  tried = Attempt(generated_plan(on, seed), on)
  frames = tried.run.frames
  for step in 0..min(frames.size, 500) {
    there = pulls.of(frames[step].rig, tried.track, on.site().order.piano_kg)
    if step == frames.size - 1 {
      expect there.water <= there.piano
    } else if step + 2 < frames.size or step == 499 {
      change = frames[step + 1].speed - frames[step].speed
      expect if there.water > there.piano { change >= 0 } else { change <= 0 }
    }
  }
}
