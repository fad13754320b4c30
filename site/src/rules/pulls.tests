test "on a 3-4-5 slope, friction takes from the water's pull and adds to the piano's" {
  (start, track) = (Rig(1100), Track([0.0, 66.0]))

  // 2000 kg × 9.81 × (0.6 − 0.008), and 1000 kg × 9.81 × (0.6 + 0.008).
  expect of(start, track, 100).water.is_near(11615.04, 0.001)
  expect of(start, track, 100).piano.is_near(5964.48, 0.001)
  expect acceleration(start, track, 100).is_near(1.88352, 0.00001)
}

test "each car feels the slope that's under it" {
  flat_then_steep = Track([0.0, 0.0, 16.5, 33.0, 49.5])
  pulls = of(Rig(100), flat_then_steep, 100)
  expect pulls.piano.is_near(98.1, 0.001)
  expect pulls.water.is_near(5807.52, 0.001)
}
