// The controls beside the mountain.
import icons { Icon }
import ../rules/plan { Plan }
import ../state/workshop
import ./water

pub view Panel() {
  <aside class="panel sheet" aria-label="Controls">
    <TrackControls/>
    <water.TankControls/>
    <water.TripControls/>
  </aside>
}

view TrackControls() {
  live first = Plan.first(workshop.site)

  <section>
    <header>
      <h3>"Track"</h3>
      <span class="track-length">"{workshop.track.length.to_fixed(1)} m"</span>
      <button
        class="ghost icon small"
        aria-label="Undo"
        disabled={not workshop.history.can_undo()}
        on.click={workshop.step_back()}
      >
        <Icon name={icons.undo_2}/>
      </button>
      <button
        class="ghost icon small"
        aria-label="Redo"
        disabled={not workshop.history.can_redo()}
        on.click={workshop.step_forward()}
      >
        <Icon name={icons.redo_2}/>
      </button>
      <button class="small" disabled={workshop.draft == @first} on.click={workshop.adopt(@first)}>
        "Start over"
      </button>
    </header>
    <p class="hint">"Drag the white posts up and down."</p>
  </section>
}
