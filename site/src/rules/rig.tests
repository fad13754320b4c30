test "the cars change ends, and pass halfway" {
  rigs = journey(400, [])
  places = [0, 250, 500].map(step => (Int(rigs[step].piano_at), Int(rigs[step].tank_at)))
  expect places == [(0, 500), (250, 250), (500, 0)]
  expect rigs[500].aboard == 400
}

test "trips dump as they're struck, whatever order they were placed in" {
  rigs = journey(400, [Trip { place: 80, liters: 50 }, Trip { place: 10, liters: 120 }])
  expect [0, 49, 50, 399, 400].map(step => Int(rigs[step].aboard)) == [400, 400, 280, 280, 230]
}

test "two trips at one place both dump, but no more than the tank holds" {
  rigs = journey(400, [Trip { place: 99, liters: 300 }, Trip { place: 99, liters: 300 }])
  expect rigs[494].aboard == 400
  expect rigs[495].aboard == 0 and rigs[495].dumped == 400
}

test "water that's been dumped never comes back" (loaded: Liters, trips: List<Trip>) {
  rigs = journey(loaded, trips)
  expect rigs[0].aboard == loaded
  for step in 0..steps { expect rigs[step + 1].aboard <= rigs[step].aboard }
}
