// What's already in the picture, which a label, the sign or a mark has to keep clear of.
import ../rules/mountain { Site }
import ../rules/plan { Plan }
import ../rules/rig { Rig }
import ../rules/track { Track }
import ./area { Area, Grid, nearest_free }
import ./drawing { Spot }
import ./drops
import ./sizes { Layout }

// The figures are all that's neither a handle nor a strip.
pub data Taken { handles: List<Area>, figures: List<Area>, strips: List<Area> }

pub fn Taken.all(self) -> List<Area> { @handles + @figures + @strips }

pub fn Taken.plus(self, figures: [Area]) -> Taken { Taken { ..self, figures: @figures + figures } }

// The picture of one plan in one window, and what's taken in it so far.
pub data Room { track: Track, layout: Layout, taken: Taken }

// The handles and the speed sign have their sizes on a phone, where scene.css draws them largest.
pub fn Room.new(plan: Plan, site: Site, track: Track, layout: Layout) -> Room {
  claim never panics

  var handles = drops.place(track, plan.trips).map(middle => {
    Area { middle: middle.plus(0.0, -6.0), width: 46.0, height: 62.0 }
  })

  for i, height in plan.heights {
    handles.push(Area { middle: drawing.post_top(i, height), width: 42.0, height: 42.0 })
  }

  speed_sign = Area { middle: drawing.speed_sign(site).plus(0.0, 16.0), width: 86.0, height: 86.0 }
  taken = Taken { handles, figures: [speed_sign], strips: strips(site, layout) }
  Room { track, layout, taken }
}

// Each post's guide, with its strip on one side and its pointers on the other.
fn strips(site: Site, layout: Layout) -> List<Area> {
  if not layout.has_strips { return [] }
  List.filled_by(site.posts.size, i => {
    (low, high) = (drawing.post_top(i, site.posts[i].low), drawing.post_top(i, site.posts[i].high))
    Area {
      middle: Spot { x: low.x + 3.0, y: (low.y + high.y) / 2.0 },
      width: 88.0,
      height: low.y - high.y + 12.0,
    }
  })
}

// The piano's car, and then the tank's.
pub fn cars_at(rig: Rig, track: Track) -> List<Area> {
  [rig.piano_at, rig.tank_at].map(step => {
    Area { middle: drawing.spot(track.points[step]).plus(0.0, -35.0), width: 56.0, height: 70.0 }
  })
}

// A post's height is written here while it's pointed at, at a desk or on a phone.
pub fn height_over(top: Spot) -> Area {
  Area { middle: top.plus(0.0, -115.0), width: 100.0, height: 92.0 }
}

// The most that the gauges cover, in a window where layout.css lays them over the picture.
pub const gauges = Area { middle: Spot { x: 985.0, y: 562.0 }, width: 430.0, height: 156.0 }

// This grid begins in the top left corner, and has a place for every meter of the picture.
const whole_picture = Grid {
  columns: (0, drawing.width.to_int_clamped() / 10 - 1),
  rows: (0, drawing.height.to_int_clamped() / 10 - 1),
  column_width: 10.0,
  row_height: 10.0,
}

// The nearest room in the whole picture. If there's none, a sign covers a strip, and as a last
// resort anything but a handle.
pub fn Taken.room_anywhere(self, wanted: Area) -> Area {
  corner = Area { ..wanted, middle: Spot { x: wanted.width / 2.0, y: wanted.height / 2.0 } }
  tried = whole_picture.around(corner)
  for avoided in [@all(), @handles + @figures, @handles] {
    if nearest_free(tried, wanted.middle, avoided) is some(found) { return found }
  }

  // The track begins in the valley, so no handle can reach the top left corner.
  corner
}
