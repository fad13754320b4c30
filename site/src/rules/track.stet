// The track that both cars run on. It's cut into steps of equal length, measured along the rails,
// so two cars that have moved the same number of steps have gone the same distance.
import ./curve { Point }

pub const steps = 500

// How far it is from the valley station to the summit, in meters on the map.
pub const width = 88.0

// The curve is measured along this many straight pieces, whose corners lie on it.
const straight_pieces = 1600

// A place on the track. The valley station is 0, and the summit platform is `steps`.
pub type Step = Int where 0 <= it <= steps

// The sine and the cosine of the track's angle, averaged over a step and looking toward the summit.
pub data Slope { sine: F64, cosine: F64 }

pub type Track { pub readonly points: List<Point>, pub readonly length: F64 }
  claim @points.size == steps + 1

// Lays a track through heights that are evenly spaced from the valley to the summit.
pub fn Track.new(heights: [F64]) -> Track {
  corners = List.filled_by(straight_pieces + 1, i => {
    share = F64(i) / F64(straight_pieces)
    Point { x: share * width, y: curve.height_at(heights, share) }
  })

  var distances: List<F64> = [0.0]
  for i in 0..straight_pieces {
    distances.push(distances[i] + corners[i].distance_to(corners[i + 1]))
  }

  length = distances[straight_pieces]
  points = List.filled_by(steps + 1, step => {
    point_along(corners, distances, length * F64(step) / F64(steps))
  })

  Track { points, length }
}

fn point_along(corners: [Point], distances: [F64], distance: F64) -> Point {
  after = distances.partition_point(it => it < distance).clamp(1, straight_pieces)
  share = (distance - distances[after - 1]) / (distances[after] - distances[after - 1])
  corners[after - 1].toward(corners[after], share)
}

// How long this many steps are.
pub fn Track.meters(self, step_count: Int) -> F64 { @length * F64(step_count) / F64(steps) }

// The slope that a climbing car meets next. At the summit, it's the one that it came in on.
pub fn Track.slope_above(self, step: Step) -> Slope {
  lower = min(step, steps - 1)
  (from, to) = (@points[lower], @points[lower + 1])

  // This is along the rails, as the cars go. The straight line would make or lose energy in bends.
  length = @meters(1)
  Slope { sine: (to.y - from.y) / length, cosine: (to.x - from.x) / length }
}

// The slope that a descending car meets next. In the valley, it's the one that it came in on.
pub fn Track.slope_below(self, step: Step) -> Slope { @slope_above(max(step - 1, 0)) }

// The first step that's at least this far from the valley on the map, or else the summit.
pub fn Track.step_at(self, x: F64) -> Step {
  min(@points.partition_point(point => point.x < x), steps)
}
