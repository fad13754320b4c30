// Turns places on the mountain into places in the picture, whose unit is a decimeter.
import ../rules/curve { Point }
import ../rules/mountain { Site, post_count }
import ../rules/track

pub const width = 1200.0
pub const height = 640.0

const units_per_meter = 10.0
const valley = Spot { x: 105.0, y: 560.0 }

// A place in a picture, measured from its top left corner.
pub data Spot { x: F64, y: F64 }

pub fn Spot.plus(self, x: F64, y: F64) -> Spot { Spot { x: @x + x, y: @y + y } }

pub fn Spot.distance_to(self, other: Spot) -> F64 { (other.x - @x).hypot(other.y - @y) }

pub fn Spot.translation(self) -> Text { "translate({@x.to_fixed(1)} {@y.to_fixed(1)})" }

pub fn spot(point: Point) -> Spot {
  valley.plus(point.x * units_per_meter, -point.y * units_per_meter)
}

// The ground is level beyond each station.
pub fn on_ground(site: Site, x: F64) -> Spot {
  spot(Point { x, y: site.ground_at((x / track.width).clamp(0.0, 1.0)) })
}

pub fn post_top(post: Int, decimeters: Int) -> Spot {
  spot(Point { x: mountain.post_x(post), y: mountain.meters(decimeters) })
}

pub fn speed_sign(site: Site) -> Spot { on_ground(site, 93.5).plus(0.0, 44.0) }

// The `points` of a polyline or a polygon.
pub fn outline(spots: [Spot]) -> Text {
  spots.map(it => "{it.x.to_fixed(1)},{it.y.to_fixed(1)}").join(" ")
}

pub fn meters_across(place: Spot) -> F64 { (place.x - valley.x) / units_per_meter }

// The height of a post whose top is drawn here.
pub fn decimeters_at(top: Spot) -> Int { (valley.y - top.y).round().to_int_clamped() }

// Moves figures apart until they're `spacing` from each other, and none is past `farthest`. Both
// lists go from right to left.
pub fn side_by_side(wanted: [F64], spacing: F64, farthest: F64) -> List<F64> {
  // Where each figure would have a tight row of them all begin, so as to be where it's wanted.
  starts = List.filled_by(wanted.size, rank => wanted[rank] + F64(rank) * spacing)
  List.filled_by(wanted.size, rank => {
    // The figures on each side may push it away, and it settles halfway between the two.
    (down, up) = (starts[..=rank].min() else never, starts[rank..].max() else never)
    wanted[rank] + (min((down + up) / 2.0, farthest) - starts[rank])
  })
}
