// One run of the railway, from the release of the brake until the cars stop.
import ./pulls
import ./rig { Liters, Rig, Trip }
import ./track { Track, steps }

// Speeds are whole centimeters a second, rounded down. The page shows the very number that's
// judged, so a piano can't seem to be under the limit and still hit the buffers.
pub type Speed = Int where it >= 0

// A NaN would never stall, and would round to a speed, a time or a cost that's under any limit.
pub type Finite = F64 where it.is_finite()

// What the hotel has ordered, and the speed that's marked on its platform.
pub data Order { piano_kg: Int, speed_limit: Speed }

pub data Frame { rig: Rig, speed: Speed, seconds: Finite }

pub type Outcome = delivered | stalled | crashed

// There's a frame for each step that the cars reached.
pub type Run { pub readonly frames: List<Frame>, pub readonly outcome: Outcome }
  claim 1 <= @frames.size <= steps + 1

pub fn Run.last(self) -> Frame {
  claim identical(result, @frames[@frames.size - 1])

  @frames[@frames.size - 1]
}

pub fn Run.new(track: Track, order: Order, loaded: Liters, trips: [Trip]) -> Run {
  // Both cars have always traveled the same distance, and the water always adds up.
  claim every traveled, frame in result.frames {
    frame.rig.piano_at == traveled and steps - frame.rig.tank_at == traveled
  }

  claim every frame in result.frames { frame.rig.aboard + frame.rig.dumped == loaded }
  claim every traveled, frame in result.frames {
    frame.rig.dumped == rig.dumped_by(loaded, trips, traveled)
  }

  // A delivery counts if, and only if, the piano reaches the platform below the marked speed.
  claim (result.outcome == :delivered)
    == (result.last().rig.piano_at == steps and result.last().speed < order.speed_limit)
  claim (result.outcome == :stalled) == (result.last().rig.piano_at < steps)

  // A piano that could go on is never given up on, and its speed is the one that the pulls gave.
  spec journey = rig.journey(loaded, trips)
  claim ends_where_it_must(result.frames, journey, track, order.piano_kg)
  claim has_true_speeds(result.frames, journey, track, order.piano_kg)

  // Whatever their speed, the cars never stall where the pulls are speeding them up.
  claim if result.outcome == :stalled { not (gain(result.last().rig, track, order.piano_kg) > 0.0) }

  // Where the cars stall, the ratchet holds them.
  claim if result.outcome == :stalled { result.last().speed == 0 }

  frames = roll(rig.journey(loaded, trips), track, order.piano_kg)
  outcome = judge(frames[frames.size - 1], order)
  Run { frames, outcome }
}

// The cars take every step that they have the speed to finish, and stall at the first that they
// haven't.
spec fn ends_where_it_must(frames: [Frame], journey: [Rig], track: Track, piano_kg: Int) -> Bool {
  reached = frames.size - 1
  (every step in 0..reached { not runs_out(journey, track, piano_kg, step) })
    and (reached == steps or runs_out(journey, track, piano_kg, reached))
}

// This covers the speed at the platform, and leaves out only a frame where the cars have stalled.
spec fn has_true_speeds(frames: [Frame], journey: [Rig], track: Track, piano_kg: Int) -> Bool {
  every step, frame in frames {
    if step < frames.size - 1 or step == steps {
      frame.speed == rounded_down(speed_at(journey, track, piano_kg, step))
    }
  }
}

// The motion that the claims hold `roll` to. The cars start at rest, and each step adds twice its
// length times their acceleration to the square of their speed.
spec fn speed_at(journey: [Rig], track: Track, piano_kg: Int, step: Int) -> F64 {
  if step <= 0 or step > journey.size { return 0.0 }
  before = speed_at(journey, track, piano_kg, step - 1)
  max(before * before + gain(journey[step - 1], track, piano_kg), 0.0).sqrt()
}

spec fn gain(rig: Rig, track: Track, piano_kg: Int) -> F64 {
  2.0 * pulls.acceleration(rig, track, piano_kg) * track.meters(1)
}

// Whether the step that begins here would take all the speed that the cars have.
spec fn runs_out(journey: [Rig], track: Track, piano_kg: Int, step: Int) -> Bool {
  rig = journey.get(step) else return false
  speed = speed_at(journey, track, piano_kg, step)
  speed * speed + gain(rig, track, piano_kg) <= 0.0
}

spec fn rounded_down(meters_a_second: F64) -> Int {
  (meters_a_second * 100.0).floor().to_int_clamped(0)
}

fn judge(last: Frame, order: Order) -> Outcome {
  if last.rig.piano_at < steps { return :stalled }
  if last.speed < order.speed_limit { :delivered } else { :crashed }
}

// Follows the journey for as long as the cars have speed left. Where they lose it, a ratchet on
// the pulley holds them, so they never roll back.
fn roll(journey: [Rig], track: Track, piano_kg: Int) -> List<Frame> {
  proved require journey.size == steps + 1 and every step, rig in journey { rig.piano_at == step }
  claim 1 <= result.size <= journey.size
  claim every step, frame in result { frame.rig == journey[step] }
  claim if result.size <= steps { result[result.size - 1].speed == 0 }
  claim ends_where_it_must(result, journey, track, piano_kg)
  claim has_true_speeds(result, journey, track, piano_kg)

  stride = track.meters(1)
  var frames = List<Frame>(), speed = 0.0, seconds = 0.0
  for step, rig in journey {
    invariant frames.size == step and identical(speed, speed_at(journey, track, piano_kg, step))
    invariant every i in 0..min(step, steps) { not runs_out(journey, track, piano_kg, i) }
    invariant every i, it in frames {
      it.speed == rounded_down(speed_at(journey, track, piano_kg, i))
    }

    next_squared: Finite = speed * speed + 2.0 * pulls.acceleration(rig, track, piano_kg) * stride
    prove runs_out(journey, track, piano_kg, step) == (next_squared <= 0.0)
    if rig.piano_at < steps and next_squared <= 0.0 {
      frames.push(Frame { rig, speed: 0, seconds })
      break
    }

    frames.push(Frame { rig, speed: (speed * 100.0).floor().to_int_clamped(0), seconds })
    next_speed = max(next_squared, 0.0).sqrt()
    seconds += 2.0 * stride / (speed + next_speed)
    speed = next_speed
  }

  frames
}

// The last frame that the cars have reached, this long after the brake was released.
pub fn Run.frame_at(self, seconds: F64) -> Frame {
  @frames[max(@frames.partition_point(frame => frame.seconds <= seconds) - 1, 0)]
}
