// A smooth line through evenly spaced heights. It shapes both the track and the ground.

// A place on the mountain, in meters across and up from the valley station.
pub data Point { x: F64, y: F64 }

pub fn Point.distance_to(self, other: Point) -> F64 {
  (across, up) = (other.x - @x, other.y - @y)
  (across * across + up * up).sqrt()
}

// The point that's `share` of the way from this one to `other`.
pub fn Point.toward(self, other: Point, share: F64) -> Point {
  Point { x: @x + (other.x - @x) * share, y: @y + (other.y - @y) * share }
}

// The height at `share` of the way along. Between two neighbors the line never goes above the
// higher or below the lower, so it has no humps but those that were asked for.
pub fn height_at(heights: [F64], share: F64) -> F64 {
  require heights.size >= 2

  position = share * F64(heights.size - 1)
  left = position.floor().to_int_clamped(0, heights.size - 2)
  t = position - F64(left)
  rise = heights[left + 1] - heights[left]
  (leaving, arriving) = (tangent(heights, left), tangent(heights, left + 1))
  bend = (leaving - rise) * (1.0 - t) + (rise - arriving) * t
  heights[left] + rise * t + bend * t * (1.0 - t)
}

// The harmonic mean of the slopes on each side is what stops the line from overshooting.
fn tangent(heights: [F64], at: Int) -> F64 {
  if at == 0 { return heights[1] - heights[0] }
  before = heights[at] - heights[at - 1]
  if at == heights.size - 1 { return before }
  after = heights[at + 1] - heights[at]
  if before * after <= 0.0 { 0.0 } else { 2.0 * before * after / (before + after) }
}
