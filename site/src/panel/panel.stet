// The controls beside the mountain.
import icons { Icon }
import ../rules/attempt { Attempt, Goal }
import ../rules/hints
import ../rules/plan { Plan }
import ../rules/words
import ../stars { Star }
import ../state/playback
import ../state/saved
import ../state/workshop
import ./strips
import ./water

pub view Panel() {
  <aside class="panel sheet" aria-label="Controls">
    <section>
      <button class="primary release" on.click={workshop.release_or_skip()}>
        <Icon name={if playback.is_playing { icons.skip_forward } else { icons.play }}/>
        if playback.is_playing { "Skip to the end" } else { "Release the brake" }
      </button>
      <Goals/>
    </section>
    <strips.SurveyControls/>
    <TrackControls/>
    <water.TankControls/>
    <water.TripControls/>
    <WaysOut/>
  </aside>
}

// The last run, if it delivered the piano and the plan hasn't been changed since.
fn delivery_on_show() -> Attempt? {
  ended = try playback.finished
  if ended.plan == workshop.shown and ended.run.outcome == :delivered { ended } else { none }
}

view Goals() {
  live goals = workshop.site.goals
  live delivery = delivery_on_show()
  live stars: List<Goal> = @delivery?.stars else []
  live time = @delivery.map(it => words.time(it.run.last().seconds)) else "–"
  live francs = workshop.shown.francs(workshop.site)

  <p>"Reach the platform below " <b>{words.speed(workshop.site.order.speed_limit)}</b> "."</p>
  <ul class="goals" aria-label="Goals for stars">
    <GoalRow
      goal="Load at most {@goals.liters} L"
      yours="{workshop.shown.liters} L"
      is_earned={@stars.has(:water)}
      is_over={workshop.shown.liters > @goals.liters}
    />
    <GoalRow
      goal="Arrive within {@goals.seconds} s"
      yours={@time}
      is_earned={@stars.has(:time)}
      is_over={@delivery is not none and not @stars.has(:time)}
    />
    <GoalRow
      goal="Spend at most {@goals.francs} fr"
      yours="{@francs} fr"
      is_earned={@stars.has(:cost)}
      is_over={@francs > @goals.francs}
    />
  </ul>
}

view GoalRow(goal: Str, yours: Str, is_earned: Bool, is_over: Bool) {
  <li class.met={is_earned} class.over={is_over}>
    <Star is_earned={is_earned}/>
    <span>{goal}</span>
    <b>{yours}</b>
  </li>
}

view TrackControls() {
  live first = Plan.first(workshop.site)

  <section>
    <header>
      <h3>"Track"</h3>
      <span class="track-length">{words.meters(workshop.track.length)}</span>
      <button
        class="ghost icon small"
        aria-label="Undo"
        disabled={not workshop.can_undo}
        on.click={workshop.step_back()}
      >
        <Icon name={icons.undo_2}/>
      </button>
      <button
        class="ghost icon small"
        aria-label="Redo"
        disabled={not workshop.can_redo}
        on.click={workshop.step_forward()}
      >
        <Icon name={icons.redo_2}/>
      </button>
      <button class="small" disabled={workshop.shown == @first} on.click={workshop.adopt(@first)}>
        "Start over"
      </button>
    </header>
    <p class="hint">
      "Drag the white posts up and down. Trestles cost francs, and digging costs more."
    </p>
  </section>
}

view WaysOut() {
  <section>
    <details key={workshop.chosen.name}>
      <summary>"Stuck? Ask the foreman"</summary>
      <p>{hints.of(workshop.chosen)}</p>
    </details>
    if saved.best(workshop.chosen) is some(best) {
      <button
        class="small"
        disabled={best.plan == workshop.shown}
        on.click={workshop.adopt(best.plan)}
      >
        "Go back to my best plan"
      </button>
    }
  </section>
}
