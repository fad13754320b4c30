// What the picture says about a run: the marked speed, the splashes, where it ended, and which post
// the foreman would move.
import ../rules/attempt { Attempt }
import ../rules/mountain { Site }
import ../rules/plan { PostIndex }
import ../rules/run { Outcome }
import ./drawing { Spot }
import ./sizes { sign_height, sign_outline, sign_type, sign_width }

pub view SpeedSign(site: Site) {
  <g class="speed-sign" transform={drawing.speed_sign(site).translation()}>
    <path d="M0 0v46"/>
    <circle r="24"/>
    <text class="limit" y="3">{(F64(site.order.speed_limit) / 100.0).to_fixed(1)}</text>
    <text y="14">"m/s"</text>
  </g>
}

pub view Splash(from: Spot, liters: Int, label: Spot, type_size: Int) {
  <g class="splash" transform={from.translation()}>
    for i in 0..18 {
      <circle
        cy="-20"
        r={3 + i % 4}
        style.--drift="{i * 37 % 110 - 80}px"
        style.animation-delay="{i * 22}ms"
      />
    }
    <text x={label.x - from.x} y={label.y - from.y + 0.35 * F64(type_size)} font-size={type_size}>
      "−{liters} L"
    </text>
  </g>
}

table sign_text(outcome: Outcome) -> Str {
  :delivered => "Bravo!"
  :stalled   => "Stalled"
  :crashed   => "Crash!"
}

pub view EndSign(ended: Attempt, middle: Spot, scale: F64) {
  live place = drawing.spot(ended.track.points[ended.run.last().rig.piano_at])
  live sign = middle.plus(-@place.x, -@place.y)

  <g class="end-sign {ended.run.outcome.name}" transform={@place.translation()}>
    <line class="pole" x2={@sign.x} y2={@sign.y}/>
    <g transform={@sign.translation()}>
      <rect
        x={-sign_width / 2.0 * scale}
        y={-sign_height / 2.0 * scale}
        width={sign_width * scale}
        height={sign_height * scale}
        rx={6.0 * scale}
        stroke-width={sign_outline}
      />
      <text y={6.0 * scale} font-size={sign_type * scale}>{sign_text(ended.run.outcome)}</text>
    </g>
  </g>
}

// A post's number, on a line that leads to its top. The post's own label says as much to a screen
// reader.
pub view PostMark(index: PostIndex, height: Int, middle: Spot, size: F64) {
  live top = drawing.post_top(index, height).plus(-middle.x, -middle.y)

  <g class="post-mark" transform={middle.translation()} aria-hidden="true">
    <line class="edge" x2={@top.x} y2={@top.y}/>
    <line class="tie" x2={@top.x} y2={@top.y}/>
    <rect x={-size / 2.0} y={-size / 2.0} width={size} height={size} rx={size / 8.0}/>
    <text y={0.28 * size} font-size={0.8 * size}>"{index + 1}"</text>
  </g>
}

// Notes rise from a piano that has arrived, and keys fly from one that has crashed.
pub view Flourish(from: Spot, outcome: Outcome) {
  <g transform={from.translation()}>
    for i in 0..12 {
      drift = i * 53 % 240 - 90
      if outcome == :delivered {
        <path
          class="note"
          d="M0-50v-22l12 5v6l-9-4v16a6 5 0 1 1-3-4z"
          style.--drift="{drift}px"
          style.animation-delay="{i * 260}ms"
        />
      } else if outcome == :crashed {
        <rect
          class="loose-key"
          y="-40"
          width="5"
          height="15"
          style.--drift="{drift}px"
          style.--lift="{-30 - i * 29 % 80}px"
        />
      }
    }
  </g>
}
