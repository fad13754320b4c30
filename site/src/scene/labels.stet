// Finds room for each splash's label, the sign at the end of a run and the mark on a post, where
// they hide no handle, no other label and not the marked speed. A panic here would blank the whole
// picture, so each of them gets a place however crowded that is.
import ../rules/attempt { Attempt }
import ../rules/mountain { Site }
import ../rules/plan { Plan, PostIndex }
import ../rules/rig { Rig, Splash }
import ../rules/track { Track }
import ./drawing { Spot }
import ./drops

// From any farther, a label would hardly seem to belong to its splash.
const reach = 180.0

const desk_type = 17

// In any narrower window, the picture would have no room for type of 10 pixels.
const narrowest_window = 280

data Area { middle: Spot, width: F64, height: F64 }

fn Area.overlaps(self, other: Area) -> Bool {
  (@middle.x - other.middle.x).abs() * 2.0 < @width + other.width
    and (@middle.y - other.middle.y).abs() * 2.0 < @height + other.height
}

fn Area.is_in_picture(self) -> Bool {
  @width / 2.0 <= @middle.x <= drawing.width - @width / 2.0
    and @height / 2.0 <= @middle.y <= drawing.height - @height / 2.0
}

// What a sign has to keep clear of. The figures are all that's neither a handle nor a strip.
data Taken { handles: List<Area>, figures: List<Area>, strips: List<Area> }

fn Taken.all(self) -> List<Area> { @handles + @figures + @strips }

// The most that the gauges cover, in a window where layout.css lays them over the picture.
const gauges = Area { middle: Spot { x: 985.0, y: 562.0 }, width: 430.0, height: 156.0 }

// What the signs have to allow for. The size of their type is in the picture's units.
pub data Layout { type_size: Int = desk_type, has_strips: Bool = false }

// The type that's at least 10 pixels high in a window this wide, which has up to 32 of margin.
pub fn type_size(window_width: Int) -> Int {
  claim never panics

  max(desk_type, 12_000.ceil_div(max(window_width, narrowest_window) - 32))
}

// How many times larger than at a desk a label is drawn, and the sign at the end of a run.
fn Layout.label_scale(self) -> F64 { F64(@type_size) / F64(desk_type) }

pub fn Layout.flag_scale(self) -> F64 { max(1.0, F64(@type_size) / 18.0) }

// The side of the square that a post's number is written in.
pub fn Layout.mark_size(self) -> F64 { 1.6 * F64(@type_size) }

fn Layout.flag_at(self, middle: Spot) -> Area {
  Area { middle, width: 90.0 * @flag_scale(), height: 32.0 * @flag_scale() }
}

fn Layout.label_at(self, middle: Spot) -> Area {
  Area { middle, width: 82.0 * @label_scale(), height: 24.0 * @label_scale() }
}

// The middle of each label. A label never moves when a later splash is made.
pub fn place(
  splashes: [Splash],
  plan: Plan,
  site: Site,
  track: Track,
  layout: Layout,
) -> List<Spot> {
  claim never panics
  claim result.size == splashes.size

  var taken = taken_by(plan, site, track, layout), middles = List<Spot>()
  for splash in splashes {
    badge = drawing.spot(track.points[splash.tank_at]).plus(0.0, drops.depth)
    label = room_near(badge, taken.all(), layout) else room_anywhere(layout.label_at(badge), taken)
    middles.push(label.middle)
    taken.figures.push(label)
  }

  middles
}

// The middle of the sign at the end of a run. It's clear of the plan on show, and above the piano
// if there's room.
pub fn place_flag(
  ended: Attempt,
  labels: [Spot],
  plan: Plan,
  track: Track,
  layout: Layout,
) -> Spot {
  claim never panics

  (site, cars) = (ended.on.site(), cars_at(ended.run.last().rig, ended.track))
  var taken = taken_by(plan, site, track, layout)
  taken.figures += labels.map(it => layout.label_at(it)) + cars
  wanted = cars[0].middle.plus(0.0, -54.0 - layout.flag_at(cars[0].middle).height / 2.0)
  var spots = List<Area>()
  for column in -12..=12 {
    for row in -36..=3 {
      spots.push(layout.flag_at(wanted.plus(F64(column) * 22.0, F64(row) * 13.0)))
    }
  }

  flag = nearest_free(spots, wanted, taken.all()) else room_anywhere(layout.flag_at(wanted), taken)
  flag.middle
}

// The middle of the mark on a post of the plan that ran. It gives way to the labels and the sign,
// so none of them moves when it comes.
pub fn place_mark(post: PostIndex, ended: Attempt, labels: [Spot], layout: Layout) -> Spot {
  claim never panics

  (site, plan, track) = (ended.on.site(), ended.plan, ended.track)
  top = drawing.post_top(post, plan.heights[post])
  flag = layout.flag_at(place_flag(ended, labels, plan, track, layout))

  // After a change and an Undo, the proposal is back, and so are the cars at their stations.
  cars = cars_at(ended.run.last().rig, track) + cars_at(ended.run.frames[0].rig, track)

  // The post's height is written here while it's pointed at, at a desk or on a phone.
  height_label = Area { middle: top.plus(0.0, -115.0), width: 100.0, height: 92.0 }
  var taken = taken_by(plan, site, track, layout)
  taken.figures += labels.map(it => layout.label_at(it)) + cars + [flag, height_label, gauges]

  // It goes under its post if it can, where the verdict never reaches.
  size = layout.mark_size() + 4.0
  for (columns, first_row, last_row) in [(4, 3, 17), (30, -30, 17)] {
    var spots = List<Area>()
    for column in -columns..=columns {
      for row in first_row..=last_row {
        middle = top.plus(F64(column) * 11.0, F64(row) * 13.0)
        spots.push(Area { middle, width: size, height: size })
      }
    }

    if nearest_free(spots, top, taken.all()) is some(found) { return found.middle }
  }

  room_anywhere(Area { middle: top, width: size, height: size }, taken).middle
}

// The piano's car, and then the tank's.
fn cars_at(rig: Rig, track: Track) -> List<Area> {
  [rig.piano_at, rig.tank_at].map(step => {
    Area { middle: drawing.spot(track.points[step]).plus(0.0, -35.0), width: 56.0, height: 70.0 }
  })
}

// These are their sizes on a phone, where scene.css draws them largest.
fn taken_by(plan: Plan, site: Site, track: Track, layout: Layout) -> Taken {
  var handles = drops.place(track, plan.trips).map(middle => {
    Area { middle: middle.plus(0.0, -6.0), width: 46.0, height: 62.0 }
  })

  for i, height in plan.heights {
    handles.push(Area { middle: drawing.post_top(i, height), width: 42.0, height: 42.0 })
  }

  speed_sign = Area { middle: drawing.speed_sign(site).plus(0.0, 16.0), width: 86.0, height: 86.0 }
  Taken { handles, figures: [speed_sign], strips: strips(site, layout) }
}

// Each post's guide, with its strip on one side and its pointers on the other.
fn strips(site: Site, layout: Layout) -> List<Area> {
  if not layout.has_strips { return [] }
  List.filled_by(site.posts.size, i => {
    (low, high) = (drawing.post_top(i, site.posts[i].low), drawing.post_top(i, site.posts[i].high))
    Area {
      middle: Spot { x: low.x + 3.0, y: (low.y + high.y) / 2.0 },
      width: 88.0,
      height: low.y - high.y + 12.0,
    }
  })
}

// A label goes below the rails if it can. In the valley, the drops may have left no room there.
// Larger labels may have to go farther, but only as far as they must.
fn room_near(badge: Spot, taken: [Area], layout: Layout) -> Area? {
  for share in [0.5, 0.75, 1.0] {
    within = reach * max(1.0, layout.label_scale() * share)
    for (top, bottom) in [(-1, 8), (-12, -2)] {
      spots = spots_in_rows(top, bottom, badge, layout)
        .filter(it => it.middle.distance_to(badge) < within)

      // The rails rise to the right, so that side has more room.
      if nearest_free(spots, badge.plus(50.0, 0.0), taken) is some(found) { return found }
    }
  }

  none
}

fn spots_in_rows(top: Int, bottom: Int, badge: Spot, layout: Layout) -> List<Area> {
  scale = layout.label_scale()
  var spots = List<Area>()
  for column in -8..=8 {
    for row in top..=bottom {
      spots.push(layout.label_at(badge.plus(F64(column) * 22.0 * scale, F64(row) * 13.0 * scale)))
    }
  }

  spots
}

// The nearest room in the whole picture. If there's none, a sign covers a strip, and as a last
// resort anything but a handle.
fn room_anywhere(wanted: Area, taken: Taken) -> Area {
  corner = Area { ..wanted, middle: Spot { x: wanted.width / 2.0, y: wanted.height / 2.0 } }
  var spots = List<Area>()
  for x in 0..drawing.width.to_int_clamped() by 10 {
    for y in 0..drawing.height.to_int_clamped() by 10 {
      spots.push(Area { ..corner, middle: corner.middle.plus(F64(x), F64(y)) })
    }
  }

  for avoided in [taken.all(), taken.handles + taken.figures, taken.handles] {
    if nearest_free(spots, wanted.middle, avoided) is some(found) { return found }
  }

  // The track begins in the valley, so no handle can reach the top left corner.
  corner
}

fn nearest_free(spots: [Area], wanted: Spot, taken: [Area]) -> Area? {
  free = spots.filter(spot => spot.is_in_picture() and not taken.any(it => it.overlaps(spot)))
  free.min_by(it => it.middle.distance_to(wanted))
}
