// Finds room for each splash's label, the sign at the end of a run and the mark on a post, where
// they hide no handle, no other label and not the marked speed. A panic here would blank the whole
// picture, so each of them gets a place however crowded that is.
import ../rules/attempt { Attempt }
import ../rules/plan { PostIndex }
import ../rules/rig { Splash }
import ./area { Area, Grid, nearest_free }
import ./drawing { Spot }
import ./drops
import ./room { Room, cars_at, gauges, height_over }
import ./sizes { Layout }

// From any farther, a label would hardly seem to belong to its splash.
const reach = 180.0

// A label is tried at steps of about a quarter of its width and half of its height, out to its
// reach on each side. The first of these grids is below the rails, and the second goes on above.
const below_rails = Grid { columns: (-8, 8), rows: (-1, 8), column_width: 22.0, row_height: 13.0 }
const above_rails = Grid { ..below_rails, rows: (-12, -2) }

// The sign has the same steps. Its pole leads to the piano, so it may go far up into the sky, but
// hardly down toward the car.
const over_piano = Grid { ..below_rails, columns: (-12, 12), rows: (-36, 3) }

// A mark is narrower, so its columns are too. It's tried first under its post, where the verdict
// never reaches: from below the knob, and less than halfway to the next post. Then it's tried as
// far as three posts to each side, and above them.
const under_post = Grid { ..below_rails, columns: (-4, 4), rows: (3, 17), column_width: 11.0 }
const around_post = Grid { ..under_post, columns: (-30, 30), rows: (-30, 17) }

// How far above the middle of the piano's car the sign's lower edge would best be.
const sign_lift = 54.0

// The middle of each splash's label, and the room that they leave for the sign and a mark.
pub data Labels { middles: List<Spot>, left: Room }

// A label never moves when a later splash is made.
pub fn place(splashes: [Splash], room: Room) -> Labels {
  claim never panics
  claim result.middles.size == splashes.size

  var taken = room.taken, middles = List<Spot>()
  for splash in splashes {
    drop = drawing.spot(room.track.points[splash.tank_at]).plus(0.0, drops.depth)
    label =
      room_near(drop, taken.all(), room.layout) else taken.room_anywhere(room.layout.label_at(drop))
    middles.push(label.middle)
    taken.figures.push(label)
  }

  Labels { middles, left: Room { ..room, taken } }
}

// A label goes below the rails if it can. In the valley, the drops may have left no room there.
// Larger labels may have to go farther, but only as far as they must.
fn room_near(drop: Spot, taken: [Area], layout: Layout) -> Area? {
  for share in [0.5, 0.75, 1.0] {
    within = reach * max(1.0, layout.label_scale() * share)
    for grid in [below_rails, above_rails] {
      scaled = Grid { ..grid, scale: layout.label_scale() }
      tried =
        scaled.around(layout.label_at(drop)).filter(it => it.middle.distance_to(drop) < within)

      // The rails rise to the right, so that side has more room.
      if nearest_free(tried, drop.plus(50.0, 0.0), taken) is some(found) { return found }
    }
  }

  none
}

// The middle of the sign at the end of a run, which is above the piano if it can be. The sign stays
// while the plan is changed, so the room may be that of another plan than the one that ran.
pub fn place_sign(ended: Attempt, room: Room) -> Spot {
  claim never panics

  cars = cars_at(ended.run.last().rig, ended.track)
  (piano, taken) = (cars[0].middle, room.taken.plus(cars))
  lift = sign_lift + room.layout.sign_at(piano).height / 2.0
  wanted = room.layout.sign_at(piano.plus(0.0, -lift))
  sign = nearest_free(over_piano.around(wanted), wanted.middle, taken.all())
    else taken.room_anywhere(wanted)
  sign.middle
}

// The middle of the mark on a post of the plan that ran. It gives way to the labels and the sign,
// so none of them moves when it comes.
pub fn place_mark(post: PostIndex, ended: Attempt, sign: Spot, room: Room) -> Spot {
  claim never panics

  // After a change and an Undo, the proposal is back, and so are the cars at their stations.
  (first, last) = (ended.run.frames[0].rig, ended.run.last().rig)
  cars = cars_at(last, ended.track) + cars_at(first, ended.track)

  top = drawing.post_top(post, ended.plan.heights[post])
  taken = room.taken.plus(cars + [room.layout.sign_at(sign), height_over(top), gauges])
  wanted = room.layout.mark_at(top)
  for grid in [under_post, around_post] {
    if nearest_free(grid.around(wanted), top, taken.all()) is some(found) { return found.middle }
  }

  taken.room_anywhere(wanted).middle
}
