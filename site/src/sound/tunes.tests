import ../rules/track { Step }

expect hertz("A4") == 440.0 and hertz("A2") == 110.0 and hertz("-") is none
expect hertz("C#5") is some(pitch) and pitch.is_near(554.365, 0.001)

test "every note is played once, wherever a frame falls" (on: Mountain, frame_end: Step) {
  played = struck_between(on, 0, frame_end) + struck_between(on, frame_end, steps)
  expect played.size == tune(on).split(' ').list().count(note => note != "-")
}
