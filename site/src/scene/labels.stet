// Finds room for each splash's label, the sign at the end of a run and the mark on a post, where
// they hide no handle, no other label and not the marked speed. A panic here would blank the whole
// picture, so each of them gets a place however crowded that is.
import ../rules/attempt { Attempt }
import ../rules/mountain { Site }
import ../rules/plan { Plan, PostIndex }
import ../rules/rig { Rig, Splash }
import ../rules/track { Track }
import ./area { Area, Grid, nearest_free }
import ./drawing { Spot }
import ./drops
import ./sizes { Layout }

// From any farther, a label would hardly seem to belong to its splash.
const reach = 180.0

// A label is tried at steps of about a quarter of its width and half of its height, out to its
// reach on each side. The first of these grids is below the rails, and the second goes on above.
const below_rails = Grid { columns: (-8, 8), rows: (-1, 8), column_width: 22.0, row_height: 13.0 }
const above_rails = Grid { ..below_rails, rows: (-12, -2) }

// The sign has the same steps. Its pole leads to the piano, so it may go far up into the sky, but
// hardly down toward the car.
const over_piano = Grid { ..below_rails, columns: (-12, 12), rows: (-36, 3) }

// A mark is narrower, so its columns are too. It's tried first under its post, where the verdict
// never reaches: from below the knob, and less than halfway to the next post. Then it's tried as
// far as three posts to each side, and above them.
const under_post = Grid { ..below_rails, columns: (-4, 4), rows: (3, 17), column_width: 11.0 }
const around_post = Grid { ..under_post, columns: (-30, 30), rows: (-30, 17) }

// This one begins in the top left corner, and has a place for every meter of the picture.
const whole_picture = Grid {
  columns: (0, drawing.width.to_int_clamped() / 10 - 1),
  rows: (0, drawing.height.to_int_clamped() / 10 - 1),
  column_width: 10.0,
  row_height: 10.0,
}

// What a sign has to keep clear of. The figures are all that's neither a handle nor a strip.
data Taken { handles: List<Area>, figures: List<Area>, strips: List<Area> }

fn Taken.all(self) -> List<Area> { @handles + @figures + @strips }

// The most that the gauges cover, in a window where layout.css lays them over the picture.
const gauges = Area { middle: Spot { x: 985.0, y: 562.0 }, width: 430.0, height: 156.0 }

// The middle of each label. A label never moves when a later splash is made.
pub fn place(
  splashes: [Splash],
  plan: Plan,
  site: Site,
  track: Track,
  layout: Layout,
) -> List<Spot> {
  claim never panics
  claim result.size == splashes.size

  var taken = taken_by(plan, site, track, layout), middles = List<Spot>()
  for splash in splashes {
    drop = drawing.spot(track.points[splash.tank_at]).plus(0.0, drops.depth)
    label = room_near(drop, taken.all(), layout) else room_anywhere(layout.label_at(drop), taken)
    middles.push(label.middle)
    taken.figures.push(label)
  }

  middles
}

// The middle of the sign at the end of a run. It's clear of the plan on show, and above the piano
// if there's room.
pub fn place_sign(
  ended: Attempt,
  labels: [Spot],
  plan: Plan,
  track: Track,
  layout: Layout,
) -> Spot {
  claim never panics

  (site, cars) = (ended.on.site(), cars_at(ended.run.last().rig, ended.track))
  var taken = taken_by(plan, site, track, layout)
  taken.figures += labels.map(it => layout.label_at(it)) + cars
  wanted = cars[0].middle.plus(0.0, -54.0 - layout.sign_at(cars[0].middle).height / 2.0)
  tried = over_piano.around(layout.sign_at(wanted))
  sign = nearest_free(tried, wanted, taken.all()) else room_anywhere(layout.sign_at(wanted), taken)
  sign.middle
}

// The middle of the mark on a post of the plan that ran. It gives way to the labels and the sign,
// so none of them moves when it comes.
pub fn place_mark(post: PostIndex, ended: Attempt, labels: [Spot], layout: Layout) -> Spot {
  claim never panics

  (site, plan, track) = (ended.on.site(), ended.plan, ended.track)
  top = drawing.post_top(post, plan.heights[post])
  sign = layout.sign_at(place_sign(ended, labels, plan, track, layout))

  // After a change and an Undo, the proposal is back, and so are the cars at their stations.
  cars = cars_at(ended.run.last().rig, track) + cars_at(ended.run.frames[0].rig, track)

  // The post's height is written here while it's pointed at, at a desk or on a phone.
  height_label = Area { middle: top.plus(0.0, -115.0), width: 100.0, height: 92.0 }
  var taken = taken_by(plan, site, track, layout)
  taken.figures += labels.map(it => layout.label_at(it)) + cars + [sign, height_label, gauges]

  for grid in [under_post, around_post] {
    tried = grid.around(layout.mark_at(top))
    if nearest_free(tried, top, taken.all()) is some(found) { return found.middle }
  }

  room_anywhere(layout.mark_at(top), taken).middle
}

// The piano's car, and then the tank's.
fn cars_at(rig: Rig, track: Track) -> List<Area> {
  [rig.piano_at, rig.tank_at].map(step => {
    Area { middle: drawing.spot(track.points[step]).plus(0.0, -35.0), width: 56.0, height: 70.0 }
  })
}

// These are their sizes on a phone, where scene.css draws them largest.
fn taken_by(plan: Plan, site: Site, track: Track, layout: Layout) -> Taken {
  var handles = drops.place(track, plan.trips).map(middle => {
    Area { middle: middle.plus(0.0, -6.0), width: 46.0, height: 62.0 }
  })

  for i, height in plan.heights {
    handles.push(Area { middle: drawing.post_top(i, height), width: 42.0, height: 42.0 })
  }

  speed_sign = Area { middle: drawing.speed_sign(site).plus(0.0, 16.0), width: 86.0, height: 86.0 }
  Taken { handles, figures: [speed_sign], strips: strips(site, layout) }
}

// Each post's guide, with its strip on one side and its pointers on the other.
fn strips(site: Site, layout: Layout) -> List<Area> {
  if not layout.has_strips { return [] }
  List.filled_by(site.posts.size, i => {
    (low, high) = (drawing.post_top(i, site.posts[i].low), drawing.post_top(i, site.posts[i].high))
    Area {
      middle: Spot { x: low.x + 3.0, y: (low.y + high.y) / 2.0 },
      width: 88.0,
      height: low.y - high.y + 12.0,
    }
  })
}

// A label goes below the rails if it can. In the valley, the drops may have left no room there.
// Larger labels may have to go farther, but only as far as they must.
fn room_near(drop: Spot, taken: [Area], layout: Layout) -> Area? {
  for share in [0.5, 0.75, 1.0] {
    within = reach * max(1.0, layout.label_scale() * share)
    for grid in [below_rails, above_rails] {
      scaled = Grid { ..grid, scale: layout.label_scale() }
      tried =
        scaled.around(layout.label_at(drop)).filter(it => it.middle.distance_to(drop) < within)

      // The rails rise to the right, so that side has more room.
      if nearest_free(tried, drop.plus(50.0, 0.0), taken) is some(found) { return found }
    }
  }

  none
}

// The nearest room in the whole picture. If there's none, a sign covers a strip, and as a last
// resort anything but a handle.
fn room_anywhere(wanted: Area, taken: Taken) -> Area {
  corner = Area { ..wanted, middle: Spot { x: wanted.width / 2.0, y: wanted.height / 2.0 } }
  tried = whole_picture.around(corner)
  for avoided in [taken.all(), taken.handles + taken.figures, taken.handles] {
    if nearest_free(tried, wanted.middle, avoided) is some(found) { return found }
  }

  // The track begins in the valley, so no handle can reach the top left corner.
  corner
}
