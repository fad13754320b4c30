import ../rules/helpers { crowded_plan, generated_plan }
import ../rules/mountain { Mountain }
import ../rules/plan { Plan }
import ../rules/rig { Place, Trip }
import ../rules/track { Track }
import ./room { Taken }
import ./sizes { WindowWidth, type_size }

type Gap = Int where 1 <= it <= 12

fn evenly_spaced(on: Mountain, seed: u32, last: Place, gap: Gap) -> Plan {
  site = on.site()
  trips = List.filled_by(site.most_trips, i => Trip { place: max(last - i * gap, 1), liters: 1 })
  Plan { ..generated_plan(on, seed), liters: site.tank, trips }
}

// The labels of all the splashes that a plan's trips can make.
fn labels_of(on: Mountain, plan: Plan, layout: Layout) -> Labels {
  site = on.site()
  place(rig.splashes(site.tank, plan.trips, 500), Room(plan, site, plan.track(site), layout))
}

fn expect_room(on: Mountain, crowded: Plan) {
  site = on.site()
  (track, splashes) = (crowded.track(site), rig.splashes(site.tank, crowded.trips, 500))
  for i, middle in labels_of(on, crowded, Layout {}).middles {
    drop = drawing.spot(track.points[splashes[i].tank_at]).plus(0.0, 46.0)
    expect (middle.x - drop.x).hypot(middle.y - drop.y) < 180.0

    // A label is 82 by 24. On a phone, a drop reaches 22 to each side, 36 up and 24 down.
    for it in drops.place(track, crowded.trips) {
      expect (middle.x - it.x).abs() > 63.0 or not (-48.0 <= middle.y - it.y <= 36.0)
    }
  }
}

test "on any track, every label finds room near its own trip" (
  on: Mountain,
  seed: u32,
  last: Place,
  gap: Gap,
) {
  expect_room(on, evenly_spaced(on, seed, last, gap))
  expect_room(on, crowded_plan(on, seed, last))
}

test "labels find room in the valley, where the drops fill the space below the rails" {
  on = each(Mountain.knuckle, Mountain.staircase)
  expect_room(on, evenly_spaced(on, u32(each(0..5)), each(95..=99), 1))
}

fn handles_of(plan: Plan, track: Track) -> List<Area> {
  drops.place(track, plan.trips)
      .map(it => Area { middle: it.plus(0.0, -6.0), width: 44.0, height: 60.0 })
    + List.filled_by(7, i => Area {
      middle: drawing.post_top(i, plan.heights[i]),
      width: 41.0,
      height: 41.0,
    })
}

// The labels and then the sign, measured by the size of their type.
fn signs_of(labels: [Spot], sign: Spot, layout: Layout) -> List<Area> {
  size = F64(layout.type_size)
  labels.map(middle => Area { middle, width: 4.8 * size, height: 1.4 * size })
    + [Area { middle: sign, width: 4.9 * size, height: 1.7 * size }]
}

test "at any size, with strips or without, the labels and the sign find room and hide nothing" (
  on: Mountain,
  seed: u32,
  around: Place,
  width: WindowWidth,
  has_strips: Bool,
) {
  set_time_limit(120s)
  layout = Layout { type_size: type_size(width), has_strips }
  plan = crowded_plan(on, seed, around)
  placed = labels_of(on, plan, layout)

  // The sign stays while the plan is changed, so it may be that of any other run.
  ran = if seed % 2 == 0 { plan } else { generated_plan(on, seed / 2) }
  signs = signs_of(placed.middles, place_sign(Attempt(ran, on), placed.left), layout)
  handles = handles_of(plan, plan.track(on.site()))
  for i, sign in signs {
    expect sign.is_in_picture() and not (handles + signs[..i]).any(it => it.overlaps(sign))
  }
}

test "at any size, a post's mark finds room near it, and hides no handle, label or sign" (
  on: Mountain,
  seed: u32,
  post: PostIndex,
  width: WindowWidth,
  has_strips: Bool,
) {
  set_time_limit(120s)
  layout = Layout { type_size: type_size(width), has_strips }

  // The trips crowd round that very post.
  ended = Attempt(crowded_plan(on, seed, 87 - 12 * post), on)
  (plan, track) = (ended.plan, ended.track)
  placed = labels_of(on, plan, layout)
  (sign, side) = (place_sign(ended, placed.left), layout.mark_size() + 3.0)
  mark = Area { middle: place_mark(post, ended, sign, placed.left), width: side, height: side }
  signs = signs_of(placed.middles, sign, layout)
  expect mark.is_in_picture() and not (handles_of(plan, track) + signs).any(it => it.overlaps(mark))
  expect mark.middle.distance_to(drawing.post_top(post, plan.heights[post])) < 300.0
}

test "on a phone, the labels of three trips in the valley stay near them" {
  (on, plan) = helpers.linked("staircase_66_96_191_223_274_327_355_1800_97_318_98_654_99_342")
  (track, layout) = (plan.track(on.site()), Layout { type_size: type_size(340), has_strips: true })
  for middle in labels_of(on, plan, layout).middles {
    expect middle.distance_to(drawing.spot(track.points[10])) < 300.0
  }
}

// A strip, a figure or a handle that fills the picture's height, from one side to the other.
fn wall(left: F64, right: F64) -> Area {
  Area { middle: Spot { x: (left + right) / 2.0, y: 320.0 }, width: right - left, height: 640.0 }
}

test "a sign covers a strip only if there's no room at all, then a figure, and never a handle" {
  wanted = Area { middle: Spot { x: 1100.0, y: 300.0 }, width: 200.0, height: 80.0 }
  (strips_from, figures_from, expected_x) =
    each((300.0, 600.0, 200.0), (199.0, 600.0, 500.0), (0.0, 199.0, 800.0))
  taken = Taken {
    strips: [wall(strips_from, figures_from)],
    figures: [wall(figures_from, 900.0)],
    handles: [wall(900.0, 1200.0)],
  }

  expect taken.room_anywhere(wanted).middle == Spot { x: expected_x, y: 300.0 }
}

test "with the picture full, a sign of any size still finds room that's clear of every handle" (
  on: Mountain,
  seed: u32,
  around: Place,
  width: WindowWidth,
) {
  set_time_limit(120s)
  (plan, layout) = (crowded_plan(on, seed, around), Layout { type_size: type_size(width) })
  track = plan.track(on.site())
  full = Taken { ..Room(plan, on.site(), track, layout).taken, figures: [wall(0.0, 1200.0)] }
  sign = full.room_anywhere(layout.sign_at(drops.place(track, plan.trips)[0]))
  expect sign.is_in_picture() and not handles_of(plan, track).any(it => it.overlaps(sign))
}
