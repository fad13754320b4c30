// The track, what holds it up, and the rope.
import ../rules/curve { Point }
import ../rules/mountain { Site }
import ../rules/rig { Rig }
import ../rules/track { Step, Track, steps }
import ./drawing { Spot }

// A car's place is its middle, so the rails go on this many meters to meet the buffers.
const overrun = 3.0
const pulley_radius = 13.0

fn beyond(track: Track, step: Step, meters: F64) -> Point {
  (point, slope) = (track.points[step], track.slope_above(step))
  Point { x: point.x + slope.cosine * meters, y: point.y + slope.sine * meters }
}

fn rails(track: Track) -> List<Point> {
  between = List.filled_by(steps / 5 + 1, i => track.points[i * 5])
  [beyond(track, 0, -overrun)] + between + [beyond(track, steps, overrun)]
}

// The trestle runs under the whole track, and the ground hides the part that isn't needed.
pub view Trestle(track: Track) {
  live deck = rails(track).map(point => drawing.spot(point))

  <pattern id="timber" width="22" height="22" x="6" patternUnits="userSpaceOnUse">
    <path class="timber" d="M11 0v22" stroke-width="3"/>
    <path class="timber" d="M0 11h22M0 0l22 22M22 0L0 22" stroke-width="1.1"/>
  </pattern>
  <polygon
    fill="url(#timber)"
    points="{drawing.outline(@deck)} {@deck[@deck.size - 1].x},640 {@deck[0].x},640"
  />
}

pub view Line(site: Site, track: Track) {
  live deck = rails(track).map(point => drawing.spot(point))
  live rim =
    rails(track).map(point => higher(drawing.spot(point), drawing.on_ground(site, point.x)))

  <polygon class="cutting" points={drawing.outline(@deck + @rim.reversed())}/>
  <polyline class="sleepers" points={drawing.outline(@deck)}/>
  <polyline class="rail" points={drawing.outline(@deck)}/>
  <Buffer track={track} step={0} meters={-overrun}/>
  <Buffer track={track} step={steps} meters={overrun}/>
}

fn higher(a: Spot, b: Spot) -> Spot {
  if a.y < b.y { a } else { b }
}

view Buffer(track: Track, step: Step, meters: F64) {
  live tilt = -track.slope_above(step).sine.asin().to_degrees()

  <g transform="{drawing.spot(beyond(track, step, meters)).translation()} rotate({@tilt})">
    <rect class="buffer" x="-3" y="-17" width="6" height="19" rx="2"/>
  </g>
}

fn hub(track: Track) -> Spot { drawing.spot(beyond(track, steps, 5.2)).plus(0.0, -18.0) }

// One side of the rope, from a car to where it meets the pulley's rim.
fn strand(track: Track, from: Step, lift: F64, rim: F64) -> Text {
  var spots = List<Spot>()
  for step in from..steps by 5 {
    spots.push(drawing.spot(track.points[step]).plus(0.0, -lift))
  }

  spots.push(drawing.spot(track.points[steps]).plus(0.0, -lift))
  spots.push(hub(track).plus(0.0, rim))
  drawing.outline(spots)
}

pub view Rope(track: Track, rig: Rig) {
  live center = hub(track)
  live turn = (track.meters(rig.piano_at) * 10.0 / pulley_radius).to_degrees()
  live stand = max(drawing.spot(track.points[steps]).y - @center.y, 0.0) + 3.0

  <polyline class="rope tank-rope" points={strand(track, rig.tank_at, 11.0, -pulley_radius)}/>
  <polyline class="rope piano-rope" points={strand(track, rig.piano_at, 7.0, pulley_radius)}/>
  <g transform={@center.translation()}>
    <path class="iron" d="M-2 0h4l9 {@stand}h-22z"/>
    <g class="pulley" transform="rotate({-@turn})">
      <circle r={pulley_radius}/>
      <path d="M-13 0h26M0-13v26M-9-9L9 9M9-9L-9 9"/>
    </g>
  </g>
}
