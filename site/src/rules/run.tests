type Meters = Int where 0 <= it <= 45
type Load = Int where 0 <= it <= 2000

// This is 110 m long. With w liters, the cars gain 9.81 × (0.592 w − 196.8) / (2100 + w) m/s².
fn ramp() -> Track { Track([0.0, 66.0]) }

const upright = Order { piano_kg: 300, speed_limit: 300 }

test "a little more water than the piano needs delivers it gently" {
  run = Run(ramp(), upright, 340, [])
  expect run.outcome == :delivered
  expect run.last().speed == 199
  expect run.last().seconds.is_near(110.52, 0.01)
}

test "too little water never moves the cars" {
  run = Run(ramp(), upright, each(0, 332), [])
  expect run.outcome == :stalled and run.frames.size == 1
}

test "arriving at exactly the marked speed isn't below it" {
  expect Run(ramp(), Order { ..upright, speed_limit: 199 }, 340, []).outcome == :crashed
  expect Run(ramp(), Order { ..upright, speed_limit: 200 }, 340, []).outcome == :delivered
}

test "emptying the tank halfway lets the piano coast a little farther, and stall" {
  // The cars gain 0.15696 m/s² for 250 steps, and then lose 0.91934, which lasts 42.7 steps.
  run = Run(ramp(), upright, 400, [Trip { place: 50, liters: 400 }])
  expect run.outcome == :stalled and run.last().rig.piano_at == 292
}

test "under a steady pull, the cars go a quarter of the way in half the time" {
  run = Run(ramp(), upright, 340, [])
  expect [-1.0, 0.0, 55.3, 999.0].map(it => Int(run.frame_at(it).rig.piano_at)) == [0, 0, 125, 500]
}

// This works from heights alone, and knows nothing of slopes, pulls or steps.
fn joules_released(track: Track, rig: Rig) -> F64 {
  (piano, tank, top) = (track.points[rig.piano_at], track.points[rig.tank_at], track.points[steps])
  fallen = F64(900 + rig.aboard) * (top.y - tank.y - 0.01 * (top.x - tank.x))
  9.81 * (fallen - 1200.0 * (piano.y + 0.01 * piano.x))
}

fn expect_energy_balance(posts: [Meters; 3], loaded: Load) {
  track = Track([0.0] + posts.map(height => F64(height)) + [45.0])
  run = Run(track, upright, loaded, [])
  for frame in run.frames[..run.frames.size - 1] {
    speed = (2.0 * max(joules_released(track, frame.rig), 0.0) / F64(2100 + loaded)).sqrt()
    expect (F64(frame.speed) / 100.0).is_near(speed, 0.02)
  }

  if run.outcome == :stalled {
    expect joules_released(track, rig.journey(loaded, [])[run.frames.size]) < 1.0
  }
}

test "on any track, the speed is what the energy allows" (posts: [Meters; 3], loaded: Load) {
  expect_energy_balance(posts, loaded)
}

test "sharp bends don't slow or stall a piano that has the energy to go on" {
  expect_energy_balance([1, 43, 0], 171)
  expect_energy_balance([43, 2, 1], 899)
}

test "no track lifts a piano that outweighs the water" (
  posts: [Meters; 3],
  loaded: Load,
  trips: List<Trip>,
) {
  track = Track([0.0] + posts.map(height => F64(height)) + [45.0])
  expect Run(track, Order { ..upright, piano_kg: loaded }, loaded, trips).outcome == :stalled
}
