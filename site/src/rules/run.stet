// One run of the railway, from the release of the brake until the cars stop.
import ./pulls
import ./rig { Liters, Rig, Trip }
import ./track { Track, steps }

// Speeds are whole centimeters a second, rounded down. The page shows the very number that's
// judged, so a piano can't seem to be under the limit and still hit the buffers.
pub type Speed = Int where it >= 0

// What the hotel has ordered, and the speed that's marked on its platform.
pub data Order { piano_kg: Int, speed_limit: Speed }

pub data Frame { rig: Rig, speed: Speed, seconds: F64 }

pub type Outcome = delivered | stalled | crashed

// There's a frame for each step that the cars reached.
pub type Run { pub readonly frames: List<Frame>, pub readonly outcome: Outcome }
  claim 1 <= @frames.size <= steps + 1

pub fn Run.last(self) -> Frame {
  claim identical(result, @frames[@frames.size - 1])

  @frames[@frames.size - 1]
}

pub fn Run.new(track: Track, order: Order, loaded: Liters, trips: [Trip]) -> Run {
  // Both cars have always traveled the same distance, and the water always adds up.
  claim every traveled, frame in result.frames {
    frame.rig.piano_at == traveled and steps - frame.rig.tank_at == traveled
  }

  claim every frame in result.frames { frame.rig.aboard + frame.rig.dumped == loaded }

  // A delivery counts if, and only if, the piano reaches the platform below the marked speed.
  claim (result.outcome == :delivered)
    == (result.last().rig.piano_at == steps and result.last().speed < order.speed_limit)
  claim (result.outcome == :stalled) == (result.last().rig.piano_at < steps)

  // A piano that's still moving is never given up on.
  claim if result.outcome == :stalled { result.last().speed == 0 }

  frames = roll(rig.journey(loaded, trips), track, order.piano_kg)
  outcome = judge(frames[frames.size - 1], order)
  Run { frames, outcome }
}

fn judge(last: Frame, order: Order) -> Outcome {
  if last.rig.piano_at < steps { return :stalled }
  if last.speed < order.speed_limit { :delivered } else { :crashed }
}

// Follows the journey for as long as the cars have speed left. Where they lose it, a ratchet on
// the pulley holds them, so they never roll back.
fn roll(journey: [Rig], track: Track, piano_kg: Int) -> List<Frame> {
  stride = track.meters(1)
  var frames = List<Frame>(), speed = 0.0, seconds = 0.0
  for rig in journey {
    next_squared = speed * speed + 2.0 * pulls.acceleration(rig, track, piano_kg) * stride
    if rig.piano_at < steps and next_squared <= 0.0 {
      frames.push(Frame { rig, speed: 0, seconds })
      break
    }

    frames.push(Frame { rig, speed: (speed * 100.0).floor().to_int_clamped(0), seconds })
    next_speed = max(next_squared, 0.0).sqrt()
    seconds += 2.0 * stride / (speed + next_speed)
    speed = next_speed
  }

  frames
}

// The last frame that the cars have reached, this long after the brake was released.
pub fn Run.frame_at(self, seconds: F64) -> Frame {
  @frames[max(@frames.partition_point(frame => frame.seconds <= seconds) - 1, 0)]
}
