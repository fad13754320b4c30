// What both graphs have: their axes, the marks of the trips and of how the run ended, and a cursor.
import ../arrow_keys
import ../rules/run { Outcome }
import ../rules/track { steps }
import ../rules/words
import ../scene/drawing
import ../state/playback
import ../state/probe
import ../state/workshop
import ./axes { Scale }

const meters_per_tick = 20

// The trips' numbers are in a row below the word on how the run ended.
const badge_y = 26.0
const badge_radius = 9.0

pub view Plot(label: Str, scale: Scale, children: view()) {
  <svg
    class="plot"
    viewBox="0 0 {axes.width} {axes.height}"
    tabindex="0"
    role="slider"
    aria-label={label}
    aria-valuemin="0"
    aria-valuemax={steps}
    aria-valuenow={probe.reading}
    aria-valuetext={words.meters(workshop.track.meters(probe.reading))}
    on.pointermove={probe.point_at(axes.step_at(event.x * axes.width / event.width))}
    on.pointerleave={probe.point_at(none)}
    on.blur={probe.point_at(none)}
    on.keydown={
      if arrow_keys.nudge(event) is some(amount) {
        probe.point_at((probe.reading + amount * 5).clamp(0, steps))
      }
    }
  >
    <Grid scale={scale}/>
    children()
    if playback.outcome is some(outcome) {
      <EndMark outcome={outcome} x={axes.x(workshop.frame.rig.piano_at)}/>
    }
    if probe.step is some(step) {
      <path class="cursor" d="M{axes.x(step)} {axes.top}V{axes.bottom}"/>
    }
    <TripMarks/>
  </svg>
}

view Grid(scale: Scale) {
  for tick in scale.ticks() {
    <path
      class="gridline"
      class.zero={tick == 0}
      d="M{axes.left} {scale.y(F64(tick))}H{axes.right}"
    />
    <text class="up" x={axes.left - 7.0} y={scale.y(F64(tick)) + 4.0}>"{tick}"</text>
  }
  for tick in 0..=workshop.track.length.floor().to_int_clamped() / meters_per_tick {
    meters = tick * meters_per_tick
    <text
      class="along"
      x={axes.x_of_share(F64(meters) / workshop.track.length)}
      y={axes.bottom + 16.0}
    >
      "{meters} m"
    </text>
  }
}

// The numbers of close trips stand side by side, and each has a line to its true place.
view TripMarks() {
  live trips = workshop.shown.trips
  live from_right = List.filled_by(@trips.size, i => i).sorted_by(i => @trips[i].place).reversed()
  live places = @from_right.map(i => axes.x(@trips[i].step()))
  live badges = drawing.side_by_side(@places, 2.0 * badge_radius + 2.0, axes.right)

  for rank, index in @from_right key index {
    (x, badge_x) = (@places[rank], @badges[rank])
    <g class="trip-mark">
      <path d="M{x.to_fixed(1)} {axes.bottom}V{badge_y + 20.0}L{badge_x} {badge_y + badge_radius}"/>
      <circle cx={badge_x} cy={badge_y} r={badge_radius}/>
      <text x={badge_x} y={badge_y + 5.0}>"{index + 1}"</text>
    </g>
  }
}

table end_mark_text(outcome: Outcome) -> Str {
  :delivered => "delivered"
  :stalled   => "stalled"
  :crashed   => "hit the buffers"
}

view EndMark(outcome: Outcome, x: F64) {
  live is_on_left = x < axes.width / 2.0

  <g class="end-mark {outcome.name}" transform="translate({x.to_fixed(1)} 0)">
    <path d="M0 2V{axes.bottom}"/>
    <text
      x={if @is_on_left { 6 } else { -6 }}
      y="11"
      text-anchor={if @is_on_left { "start" } else { "end" }}
    >
      {end_mark_text(outcome)}
    </text>
  </g>
}
