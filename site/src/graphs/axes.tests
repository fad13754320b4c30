expect Scale([3.2, 8.4]).ticks() == [2, 4, 6, 8, 10]
expect Scale([-3.0, 12.0]).ticks() == [-5, 0, 5, 10, 15]
expect Scale([0.0]).ticks() == [0, 1, 2]

test "no value falls off the graph" (hundredths: List<i16>) {
  values = hundredths.map(it => F64(it) / 100.0)
  expect Scale(values).plot(values).all(spot => top <= spot.y <= bottom)
}

test "pointing at a step finds that step" (step: Step) { expect step_at(x(step)) == step }
