// Finds room for each splash's label, where it hides no handle, no other label and not the sign.
import ../rules/mountain { Site }
import ../rules/plan { Plan }
import ../rules/rig { Splash }
import ../rules/track { Track }
import ./drawing { Spot }
import ./drops

// From any farther, a label wouldn't seem to belong to its splash.
const reach = 180.0

data Area { middle: Spot, width: F64, height: F64 }

fn Area.overlaps(self, other: Area) -> Bool {
  (@middle.x - other.middle.x).abs() * 2.0 < @width + other.width
    and (@middle.y - other.middle.y).abs() * 2.0 < @height + other.height
}

fn Area.is_in_picture(self) -> Bool {
  @width / 2.0 <= @middle.x <= drawing.width - @width / 2.0
    and @height / 2.0 <= @middle.y <= drawing.height - @height / 2.0
}

// The middle of each label. A label never moves when a later splash is made.
pub fn place(splashes: [Splash], plan: Plan, site: Site, track: Track) -> List<Spot> {
  var taken = figures(plan, site, track), middles = List<Spot>()
  for splash in splashes {
    badge = drawing.spot(track.points[splash.tank_at]).plus(0.0, drops.depth)
    label = room_near(badge, taken)
    middles.push(label.middle)
    taken.push(label)
  }

  middles
}

// These are their sizes on a phone, where scene.css draws them largest.
fn figures(plan: Plan, site: Site, track: Track) -> List<Area> {
  var areas = drops.place(track, plan.trips).map(middle => {
    Area { middle: middle.plus(0.0, -6.0), width: 46.0, height: 62.0 }
  })

  for i, height in plan.heights {
    areas.push(Area { middle: drawing.post_top(i, height), width: 42.0, height: 42.0 })
  }

  areas + [Area { middle: drawing.speed_sign(site).plus(0.0, 16.0), width: 86.0, height: 86.0 }]
}

// A label goes below the rails if it can. In the valley, the drops may have left no room there.
fn room_near(badge: Spot, taken: [Area]) -> Area {
  room_in_rows(-1, 8, badge, taken)
    else room_in_rows(-12, -2, badge, taken)
    else panic("a mountain's few trips can't fill all the room round one of them")
}

fn room_in_rows(top: Int, bottom: Int, badge: Spot, taken: [Area]) -> Area? {
  var free = List<Area>()
  for column in -8..=8 {
    for row in top..=bottom {
      middle = badge.plus(F64(column) * 22.0, F64(row) * 13.0)
      if middle.distance_to(badge) >= reach { continue }
      label = Area { middle, width: 82.0, height: 24.0 }
      if label.is_in_picture() and not taken.any(it => it.overlaps(label)) { free.push(label) }
    }
  }

  // The rails rise to the right, so that side has more room.
  wanted = badge.plus(50.0, 0.0)
  free.min_by(it => it.middle.distance_to(wanted))
}
