test "evenly rising heights make a straight line" {
  expect height_at([0.0, 10.0, 20.0], 0.125) == 2.5
  expect height_at([0.0, 10.0, 20.0], 1.0) == 20.0
}

test "the line levels off at a crest" {
  expect height_at([0.0, 8.0, 0.0], 0.25) == 5.0
  expect height_at([0.0, 8.0, 0.0], 0.5) == 8.0
}

test "the line stays between its two neighbors" (a: u8, b: u8, c: u8, d: u8, along: u8) {
  height = height_at([F64(a), F64(b), F64(c), F64(d)], (1.0 + F64(along) / 255.0) / 3.0)
  expect F64(min(b, c)) - 1e-9 <= height <= F64(max(b, c)) + 1e-9
}
