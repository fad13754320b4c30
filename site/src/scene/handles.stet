// The posts and the trips, which are moved by the pointer or by the arrow keys.
import ../arrow_keys
import ../rules/mountain { post_count }
import ../rules/plan { PostIndex }
import ../rules/rig { Trip }
import ../rules/track { steps }
import ../state/probe
import ../state/workshop { Grip, Handle }
import ./drawing { Spot }

// A press takes the nearest handle within this many pixels, however small the picture is drawn.
const reach_pixels = 28.0

fn pointer_spot(event: PointerEvent) -> Spot {
  scale = drawing.width / event.width
  Spot { x: event.x * scale, y: event.y * scale }
}

fn spot_of(handle: Handle) -> Spot {
  match handle {
    :post(i) => drawing.post_top(i, workshop.draft.heights[i])
    :trip(i) => drawing.trip_badge(workshop.track, workshop.draft.trips[i])
  }
}

fn grip_on(handle: Handle, event: PointerEvent) -> Grip {
  (middle, pointer) = (spot_of(handle), pointer_spot(event))
  Grip { handle, pointer: event.id, offset_x: middle.x - pointer.x, offset_y: middle.y - pointer.y }
}

fn distance(grip: Grip) -> F64 { grip.offset_x.hypot(grip.offset_y) }

pub fn press(event: PointerEvent) {
  if event.button != 0 or workshop.grip is not none { return }
  var grips = List<Grip>()
  for i in 0..post_count { grips.push(grip_on(:post(i), event)) }

  // Of two trips in one place, the later is drawn on top, so it has to win the tie.
  for i in reverse 0..workshop.draft.trips.size { grips.push(grip_on(:trip(i), event)) }
  nearest = grips.min_by(distance) else return
  if distance(nearest) <= reach_pixels * drawing.width / event.width { workshop.grab(nearest) }
}

pub fn is_dragging(event: PointerEvent) -> Bool { workshop.grip?.pointer == event.id }

pub fn drag(event: PointerEvent) {
  grip = workshop.grip else return
  target = pointer_spot(event).plus(grip.offset_x, grip.offset_y)
  match grip.handle {
    :post(i) => workshop.adjust(:move_post(i, drawing.decimeters_at(target)))
    :trip(i) => workshop.adjust(:move_trip(i, place_at(target)))
  }
}

fn place_at(badge: Spot) -> Int {
  traveled = steps - workshop.track.step_at(drawing.meters_across(badge))
  (traveled * 100 + steps / 2) / steps
}

pub view PostHandle(index: PostIndex) {
  live limits = workshop.site.posts[index]
  live height = workshop.draft.heights[index]
  live label = "{mountain.meters(@height).to_fixed(1)} m"

  <g
    class="handle post"
    class.held={workshop.grip?.handle == :post(index)}
    transform={drawing.post_top(index, @height).translation()}
    tabindex="0"
    role="slider"
    aria-label="Post {index + 1}"
    aria-orientation="vertical"
    aria-valuemin={@limits.low}
    aria-valuemax={@limits.high}
    aria-valuenow={@height}
    aria-valuetext={@label}
    on.focus={probe.focus_on(index)}
    on.blur={probe.key_to(none)}
    on.keydown={
      rise = arrow_keys.nudge(event) else return
      workshop.make(:move_post(index, @height + rise))
      probe.key_to(index)
    }
  >
    <path class="travel" d="M-5 {@height - @limits.high}h10m-5 0V{@height - @limits.low}m-5 0h10"/>
    <circle class="halo" r="24"/>
    <circle class="knob" r="11"/>
    <path class="arrows" d="M-4-2l4-5 4 5zM-4 2l4 5 4-5z"/>
    <text y="-78">{@label}</text>
  </g>
}

// The panel has sliders for each trip, so its badge is only for the pointer.
pub view TripHandle(index: Size, trip: Trip, is_struck: Bool) {
  <g
    class="handle trip"
    class.held={workshop.grip?.handle == :trip(index)}
    class.struck={is_struck}
    transform={drawing.trip_badge(workshop.track, trip).translation()}
    aria-hidden="true"
  >
    <g transform="translate(0 {-drawing.trip_stem})">
      <path class="stem" d="M0 0v{drawing.trip_stem}"/>
      <path class="lever" d="M0 0v-20"/>
    </g>
    <circle class="halo" r="24"/>
    <path class="knob" d="M0-21c5 8 13 14 13 22a13 13 0 0 1-26 0c0-8 8-14 13-22z"/>
    <text y="7">"{index + 1}"</text>
  </g>
}
