// The survey's switch, and what it shows under each slider.
import ../rules/control { Control }
import ../rules/run { Outcome }
import ../rules/strip { Stretch }
import ../rules/words
import ../state/surveyor
import ../state/workshop

table legend_text(outcome: Outcome) -> Str {
  :stalled   => "Stalls"
  :delivered => "Delivers"
  :crashed   => "Crashes"
}

pub view SurveyControls() {
  <section class="survey">
    <header>
      <h3><label for="survey">"Survey"</label></h3>
      <span role="status">
        if surveyor.is_on and surveyor.is_behind { {waiting_text()} }
      </span>
      <input
        type="checkbox"
        role="switch"
        id="survey"
        checked={surveyor.is_on}
        on.change={surveyor.turn(checked)}
      />
    </header>
    if surveyor.is_on {
      <ul class="legend" aria-label="Key to the strips">
        for outcome in [Outcome.stalled, Outcome.delivered, Outcome.crashed] {
          <li><i class="stretch {outcome.name}"></i>{legend_text(outcome)}</li>
        }
      </ul>
    }
  </section>
}

fn waiting_text() -> Str {
  if surveyor.is_cut_off { "Waiting for the network…" } else { "Surveying…" }
}

// The words beside it say what matters, so it's only for the eye.
pub view SliderStrip(control: Control) {
  live stretches: List<Stretch> = surveyor.strip_of(control)?.stretches else []
  live low = control.low(workshop.site)
  live notch = 100.0 / F64(control.high(workshop.site) - @low)

  <div class="strip" aria-hidden="true">
    for stretch in @stretches key stretch.from {
      <i
        class="stretch {stretch.outcome.name}"
        style.--middle="{(F64(stretch.from + stretch.to) / 2.0 - F64(@low)) * @notch}%"
        style.--length="{F64(stretch.to - stretch.from + 1) * @notch}%"
      ></i>
    }
  </div>
}

pub fn ranges_text(control: Control) -> Text {
  found = surveyor.strip_of(control) else return waiting_text()
  words.delivering_ranges(found, workshop.track)
}

pub view Ranges(id: HtmlName, control: Control) {
  if surveyor.is_on { <p id={id} class="ranges">{ranges_text(control)}</p> }
}
