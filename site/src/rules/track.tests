import ./helpers { generated_plan }
import ./mountain { Mountain }

type Meters = Int where 0 <= it <= 45

test "a straight track that rises 66 m in 88 m is 110 m long" {
  track = Track([0.0, 33.0, 66.0])
  expect track.length.is_near(110.0, 1e-9)
  expect track.meters(100).is_near(22.0, 1e-9)
  expect track.slope_above(each(0, 250, 500)).sine.is_near(0.6, 1e-9)
  expect track.slope_below(each(0, 250, 500)).cosine.is_near(0.8, 1e-9)
}

test "on a crest, the track rises from below and falls away above" {
  track = Track([0.0, 20.0, 0.0])
  expect track.slope_below(250).sine > 0.0 and track.slope_above(250).sine < 0.0
}

// Measures the curve between two points, far more finely than the track's own survey does.
fn rail_between(heights: [F64], from: Point, to: Point) -> F64 {
  marks = List.filled_by(21, i => {
    x = from.toward(to, F64(i) / 20.0).x
    Point { x, y: curve.height_at(heights, x / 88.0) }
  })

  List.filled_by(20, i => marks[i].distance_to(marks[i + 1])).sum()
}

test "any track joins its stations, in steps that are equal to within 0.5%" (posts: [Meters; 7]) {
  heights = [0.0] + posts.map(height => F64(height)) + [40.0]
  track = Track(heights)
  expect track.points[0].distance_to(Point { x: 0.0, y: 0.0 }) < 1e-9
  expect track.points[steps].distance_to(Point { x: 88.0, y: 40.0 }) < 1e-9
  for step in 0..steps {
    rail = rail_between(heights, track.points[step], track.points[step + 1])
    expect (rail / track.meters(1)).is_near(1.0, 0.005)
  }
}

test "on a mountain's own tracks, the rope keeps its length to a millimeter" (
  on: Mountain,
  seed: u32,
) {
  plan = generated_plan(on, seed)
  heights = [0.0] + plan.heights.map(it => F64(it) / 10.0) + [F64(on.site().ground[16]) / 10.0]
  track = plan.track(on.site())
  var climbed = 0.0, descended = 0.0
  for step in 0..steps {
    climbed += rail_between(heights, track.points[step], track.points[step + 1])
    descended += rail_between(heights, track.points[steps - step], track.points[steps - step - 1])
    expect climbed.is_near(descended, 0.001) and climbed.is_near(track.meters(step + 1), 0.001)
  }

  // The rails that were measured are the ones through the plan's posts.
  for point in track.points {
    expect point.y.is_near(curve.height_at(heights, point.x / 88.0), 0.001)
  }
}
