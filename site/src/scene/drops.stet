// Finds room for each trip's drop. Those of close trips stand side by side, in the trips' own
// order.
import ../rules/curve { Point }
import ../rules/rig { Trip }
import ../rules/track { Track, steps }
import ./drawing { Spot }

// A drop hangs this far below the rails, but never so low that the picture's edge would cut it.
pub const depth = 46.0
const lowest = drawing.height - 26.0

// These are meters on the map, and allow for a phone, where scene.css draws the drops largest. Any
// farther from the valley, one would hide the speed sign.
const spacing = 5.0
const farthest = 86.6

// The trip's true place.
pub fn on_rails(track: Track, trip: Trip) -> Point { track.points[steps - trip.step()] }

// The middle of each trip's drop.
pub fn place(track: Track, trips: [Trip]) -> List<Spot> {
  from_summit = List.filled_by(trips.size, i => i).sorted_by(i => trips[i].place)
  wanted = from_summit.map(i => on_rails(track, trips[i]).x)
  var middles = List.filled(trips.size, Spot { x: 0.0, y: 0.0 })
  for rank, x in drawing.side_by_side(wanted, spacing, farthest) {
    above = drawing.spot(Point { x, y: track.points[track.step_at(x)].y })
    middles[from_summit[rank]] = Spot { x: above.x, y: min(above.y + depth, lowest) }
  }

  middles
}
