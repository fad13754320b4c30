// The posts and the trips, which are moved by the pointer or by the arrow keys.
import ../arrow_keys
import ../rules/mountain { post_count }
import ../rules/plan { PostIndex }
import ../rules/rig { Trip }
import ../rules/track { steps }
import ../rules/words
import ../state/probe
import ../state/surveyor
import ../state/workshop { Grip, Handle }
import ./drawing { Spot }
import ./drops

// A press that isn't on a drop takes the nearest handle within this many pixels, however small the
// picture is drawn.
const reach_pixels = 28.0

// The drop that a press has landed on, until that press has bubbled up to the picture.
var pressed_drop: Handle? = none

fn pointer_spot(event: PointerEvent) -> Spot {
  scale = drawing.width / event.width
  Spot { x: event.x * scale, y: event.y * scale }
}

// The spot on the rails that a handle moves. A drop may hang to one side of it.
fn anchor(handle: Handle) -> Spot {
  match handle {
    :post(i) => drawing.post_top(i, workshop.shown.heights[i])
    :trip(i) => drawing.spot(drops.on_rails(workshop.track, workshop.shown.trips[i]))
  }
}

fn grip_on(handle: Handle, event: PointerEvent) -> Grip {
  (moved, pointer) = (anchor(handle), pointer_spot(event))
  Grip { handle, pointer: event.id, offset_x: moved.x - pointer.x, offset_y: moved.y - pointer.y }
}

fn handle_near(event: PointerEvent) -> Handle? {
  var middles = List<(Handle, Spot)>()
  for i in 0..post_count { middles.push((:post(i), anchor(:post(i)))) }
  for i, middle in drops.place(workshop.track, workshop.shown.trips) {
    middles.push((:trip(i), middle))
  }

  pointer = pointer_spot(event)
  (nearest, middle) = try middles.min_by(it => it.1.distance_to(pointer))
  if middle.distance_to(pointer) <= reach_pixels * drawing.width / event.width {
    nearest
  } else {
    none
  }
}

pub fn press(event: PointerEvent) {
  landed_on = @pressed_drop.take()
  if event.button != 0 or workshop.grip is not none { return }
  if (landed_on else handle_near(event)) is some(handle) { workshop.grab(grip_on(handle, event)) }
}

pub fn is_dragging(event: PointerEvent) -> Bool { workshop.grip?.pointer == event.id }

pub fn drag(event: PointerEvent) {
  grip = workshop.grip else return
  target = pointer_spot(event).plus(grip.offset_x, grip.offset_y)
  match grip.handle {
    :post(i) => workshop.adjust(:post(i), drawing.decimeters_at(target))
    :trip(i) => workshop.adjust(:trip_place(i), place_at(target))
  }
}

fn place_at(target: Spot) -> Int {
  traveled = steps - workshop.track.step_at(drawing.meters_across(target))
  (traveled * 100 + steps / 2) / steps
}

pub view PostHandle(index: PostIndex) {
  live limits = workshop.site.posts[index]
  live height = workshop.shown.heights[index]
  live label = words.setting_text(:post(index), @height, workshop.track)

  <g
    class="handle post"
    class.held={workshop.grip?.handle == :post(index)}
    class.named={surveyor.named_post == index}
    transform={drawing.post_top(index, @height).translation()}
    tabindex="0"
    role="slider"
    aria-label="Post {index + 1}"
    aria-orientation="vertical"
    aria-valuemin={@limits.low}
    aria-valuemax={@limits.high}
    aria-valuenow={@height}
    aria-valuetext={@label}
    aria-describedby={if surveyor.is_on { "post-ranges" } else { none }}
    on.focus={
      probe.focus_on(index)
      surveyor.focus_on(index)
    }
    on.blur={
      probe.key_to(none)
      surveyor.focus_on(none)
    }
    on.keydown={
      rise = arrow_keys.nudge(event) else return
      workshop.make(:move_post(index, @height + rise))
      probe.key_to(index)
    }
  >
    <path class="travel" d="M-5 {@height - @limits.high}h10m-5 0V{@height - @limits.low}m-5 0h10"/>
    <circle class="halo" r="24"/>
    <circle class="knob" r="11"/>
    <path class="arrows" d="M-4-2l4-5 4 5zM-4 2l4 5 4-5z"/>
    <text y="-78">{@label}</text>
  </g>
}

// The line from a drop's middle to its trip's lever.
pub view TripStem(trip: Trip, middle: Spot, is_struck: Bool) {
  live lever = drawing.spot(drops.on_rails(workshop.track, trip)).plus(-middle.x, -middle.y)

  <g class="trip" class.struck={is_struck} transform={middle.translation()}>
    <line class="stem" x2={@lever.x} y2={@lever.y}/>
    <g transform={@lever.translation()}><path class="lever" d="M0 0v-20"/></g>
  </g>
}

// The panel has sliders for each trip, so its drop is only for the pointer.
pub view TripHandle(index: Size, middle: Spot) {
  <g
    class="handle trip"
    class.held={workshop.grip?.handle == :trip(index)}
    transform={middle.translation()}
    aria-hidden="true"
  >
    <circle class="halo" r="24"/>
    <g on.pointerdown={@pressed_drop = :trip(index)}>
      <path class="knob" d="M0-21c5 8 13 14 13 22a13 13 0 0 1-26 0c0-8 8-14 13-22z"/>
      <text y="7">"{index + 1}"</text>
    </g>
  </g>
}
