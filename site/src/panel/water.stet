// The controls for filling the tank, and for the trips that empty it.
import icons { Icon }
import ../rules/rig { Trip }
import ../state/workshop

pub view TankControls() {
  live liters = Int(workshop.draft.liters)

  <section>
    <header>
      <h3>"Water"</h3>
      <span>"up to {workshop.site.tank} L"</span>
      <LitersField
        label="Liters in the tank"
        liters={@liters}
        on.enter={workshop.make(:fill(value))}
      />
    </header>
    <div class="tap">
      <button
        class="icon small"
        aria-label="One liter less"
        on.click={workshop.make(:fill(@liters - 1))}
      >
        <Icon name={icons.minus}/>
      </button>
      <Slider
        id="load"
        aria-label="Fill the tank"
        high={workshop.site.tank}
        amount={@liters}
        on.slide={workshop.adjust(:fill(value))}
      />
      <button
        class="icon small"
        aria-label="One liter more"
        on.click={workshop.make(:fill(@liters + 1))}
      >
        <Icon name={icons.plus}/>
      </button>
    </div>
  </section>
}

pub view TripControls() {
  live trips = workshop.draft.trips

  <section tabindex="-1">
    <header>
      <h3>"Trips"</h3>
      <span>"{@trips.size} of {workshop.site.most_trips}"</span>
      <button
        class="small"
        disabled={@trips.size >= workshop.site.most_trips}
        on.click={workshop.make(:add_trip)}
      >
        "Add a trip"
      </button>
    </header>
    if @trips.is_empty() {
      <p class="hint">
        "A trip dumps water as the tank passes it, so you can start heavy and finish light."
      </p>
    }
    for index, trip in @trips key index { <TripRow index={index} trip={trip}/> }
  </section>
}

view TripRow(index: Size, trip: Trip) {
  live name = "trip {index + 1}"
  live distance = "{workshop.track.meters(trip.step()).to_fixed(1)} m"

  <div class="trip-row" role="group" aria-label={@name}>
    <b>"{index + 1}"</b>
    <span>"after"</span>
    // The tank travels from right to left, so this slider does too.
    <Slider
      id="place-{index}"
      dir="rtl"
      aria-label="Place of {@name}"
      aria-valuetext={@distance}
      low={1}
      high={99}
      amount={trip.place}
      on.slide={workshop.adjust(:move_trip(index, value))}
    />
    <span class="trip-distance">{@distance}</span>
    <button
      class="ghost icon small"
      aria-label="Remove {@name}"
      on.click={workshop.make(:remove_trip(index))}
    >
      <Icon name={icons.trash_2}/>
    </button>
    <span>"dump"</span>
    <Slider
      id="size-{index}"
      aria-label="Size of {@name}"
      high={workshop.site.tank}
      amount={trip.liters}
      on.slide={workshop.adjust(:set_trip(index, value))}
    />
    <LitersField
      label="Liters for {@name}"
      liters={trip.liters}
      on.enter={workshop.make(:set_trip(index, value))}
    />
  </div>
}

// A finger's drag leaves the focus where it was. So the slider takes it, and a number that was left
// in a field is entered before the drag, and not over it.
view Slider(id: HtmlName, amount: Int, high: Int, low: Int = 0, on.slide: Int, ...input) {
  <input
    type="range"
    id={id}
    min={low}
    max={high}
    value={amount}
    on.pointerdown={Window.focus(id)}
    on.input={on.slide(value)}
    on.change={workshop.finish_gesture()}
    on.pointercancel={workshop.cancel_drag()}
    ...
  />
}

view LitersField(label: Str, liters: Int, on.enter: Int) {
  <div class="input liters">
    <input inputmode="numeric" aria-label={label} value={liters} on.change={on.enter(value)}/>
    <span>"L"</span>
  </div>
}
