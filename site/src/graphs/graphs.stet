// The graphs of the two pulls and of the speed. The pulls depend only on the plan, so they're
// sketched in before a run. The speed has to be found out by running.
import ../rules/attempt { Attempt }
import ../rules/pulls
import ../rules/words
import ../scene/drawing { Spot }
import ../state/playback
import ../state/probe
import ../state/workshop
import ./axes { Scale }
import ./plot { Plot }

pub view Graphs() {
  <div class="graphs">
    <PullGraph/>
    <SpeedGraph/>
  </div>
}

view PullGraph() {
  live all =
    workshop.journey.map(rig => pulls.of(rig, workshop.track, workshop.site.order.piano_kg))
  live water_kilonewtons = @all.map(it => it.water / 1000.0)
  live piano_kilonewtons = @all.map(it => it.piano / 1000.0)
  live scale = Scale(@water_kilonewtons + @piano_kilonewtons)
  live water = @scale.plot(@water_kilonewtons)
  live piano = @scale.plot(@piano_kilonewtons)
  live weaker = @scale.plot(@all.map(it => min(it.water, it.piano) / 1000.0))
  live reached = workshop.frame.rig.piano_at + 1

  <figure class="sheet pull-graph">
    <figcaption>
      <h3>"Pulls " <small>"kN"</small></h3>
      <span class="key water">"Tank " <b>{words.force(@all[probe.reading].water)}</b></span>
      <span class="key load">"Piano " <b>{words.force(@all[probe.reading].piano)}</b></span>
    </figcaption>
    <Plot label="Graph of the pulls" scale={@scale}>
      <Pull class="water" line={@water} weaker={@weaker} reached={@reached}/>
      <Pull class="load" line={@piano} weaker={@weaker} reached={@reached}/>
    </Plot>
  </figure>
}

// One car's pull, shaded wherever it's winning, and drawn boldly as far as the cars have come.
view Pull(line: [Spot], weaker: [Spot], reached: Int, ...g) {
  live shading = drawing.outline(line + weaker.reversed())
  live forecast = drawing.outline(line)

  <g ...>
    <polygon class="lead" points={@shading}/>
    <polyline class="forecast" points={@forecast}/>
    <polyline class="trace" points={drawing.outline(line[..reached])}/>
  </g>
}

fn speeds(tried: Attempt?) -> List<F64> {
  known = tried else return []
  known.run.frames.map(frame => F64(frame.speed) / 100.0)
}

view SpeedGraph() {
  live limit = F64(workshop.site.order.speed_limit) / 100.0
  live now = speeds(playback.ride)
  live before = speeds(playback.finished)
  live scale = Scale(@now + @before + [0.0, @limit + 1.0])
  live line = @scale.plot(@now)
  live reached = min(workshop.frame.rig.piano_at + 1, @line.size)
  live speed = if probe.reading < @reached {
    playback.ride?.run.frames[probe.reading].speed
  } else {
    none
  }

  <figure class="sheet speed-graph">
    <figcaption>
      <h3>"Speed " <small>"m/s"</small></h3>
      if not @before.is_empty() and not playback.has_ended {
        <span class="key earlier">"Last run"</span>
      }
      <span class="key">"This run " <b>{@speed.map(it => words.speed(it)) else "–"}</b></span>
    </figcaption>
    <Plot label="Graph of the speed" scale={@scale}>
      <line
        class="limit"
        x1={axes.left}
        x2={axes.right}
        y1={@scale.y(@limit)}
        y2={@scale.y(@limit)}
      />
      <rect
        class="gate"
        x={axes.right - 4.0}
        y={@scale.y(@limit)}
        width="12"
        height={axes.bottom - @scale.y(@limit)}
      />
      <text class="gate-label" x={axes.right - 10.0} y={axes.bottom - 6.0}>
        "finish in the green"
      </text>
      <polyline class="earlier" points={drawing.outline(@scale.plot(@before))}/>
      <polyline class="trace" points={drawing.outline(@line[..@reached])}/>
    </Plot>
  </figure>
}
