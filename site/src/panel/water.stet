// The controls for filling the tank, and for the trips that empty it.
import icons { Icon }
import ../rules/control { Control }
import ../rules/rig { Trip }
import ../rules/words
import ../state/surveyor
import ../state/workshop
import ./strips { Ranges, SliderStrip }

pub view TankControls() {
  live liters = Int(workshop.shown.liters)

  <section>
    <header>
      <h3>"Water"</h3>
      <span>"up to {workshop.site.tank} L"</span>
      <LitersField
        label="Liters in the tank"
        liters={@liters}
        on.enter={workshop.make(:fill(value))}
      />
    </header>
    <div class="tap">
      <button
        class="icon small"
        aria-label="One liter less"
        on.click={workshop.make(:fill(@liters - 1))}
      >
        <Icon name={icons.minus}/>
      </button>
      <Slider id="load" aria-label="Fill the tank" control={:load}/>
      <button
        class="icon small"
        aria-label="One liter more"
        on.click={workshop.make(:fill(@liters + 1))}
      >
        <Icon name={icons.plus}/>
      </button>
    </div>
    <Ranges id="load-ranges" control={:load}/>
  </section>
}

pub view TripControls() {
  live trips = workshop.shown.trips

  <section tabindex="-1">
    <header>
      <h3>"Trips"</h3>
      <span>"{@trips.size} of {workshop.site.most_trips}"</span>
      <button
        class="small"
        disabled={@trips.size >= workshop.site.most_trips}
        on.click={workshop.make(:add_trip)}
      >
        "Add a trip"
      </button>
    </header>
    if @trips.is_empty() {
      <p class="hint">
        "A trip dumps water as the tank passes it, so you can start heavy and finish light."
      </p>
    }
    for index, trip in @trips key index { <TripRow index={index} trip={trip}/> }
  </section>
}

view TripRow(index: Size, trip: Trip) {
  live name = "trip {index + 1}"
  live distance = words.setting_text(:trip_place(index), trip.place, workshop.track)

  <div class="trip-row" role="group" aria-label={@name}>
    <b>"{index + 1}"</b>
    <span>"after"</span>
    <Slider
      id="place-{index}"
      aria-label="Place of {@name}"
      aria-valuetext={@distance}
      control={:trip_place(index)}
    />
    <span class="trip-distance">{@distance}</span>
    <Ranges id="place-{index}-ranges" control={:trip_place(index)}/>
    <button
      class="ghost icon small"
      aria-label="Remove {@name}"
      on.click={workshop.make(:remove_trip(index))}
    >
      <Icon name={icons.trash_2}/>
    </button>
    <span>"dump"</span>
    <Slider id="size-{index}" aria-label="Size of {@name}" control={:trip_liters(index)}/>
    <LitersField
      label="Liters for {@name}"
      liters={trip.liters}
      on.enter={workshop.make(:set_trip(index, value))}
    />
    <Ranges id="size-{index}-ranges" control={:trip_liters(index)}/>
  </div>
}

// A finger's drag leaves the focus where it was. So the slider takes it, and a number that was left
// in a field is entered before the drag, and not over it.
view Slider(id: HtmlName, control: Control, ...input) {
  live setting = control.setting_in(workshop.shown)

  // The tank travels from right to left, so the slider for a trip's place does too.
  <div class="slider" dir={if control is :trip_place(_) { "rtl" } else { "ltr" }}>
    <input
      type="range"
      id={id}
      aria-describedby={if surveyor.is_on { "{id}-ranges" } else { none }}
      min={control.low(workshop.site)}
      max={control.high(workshop.site)}
      value={@setting}
      on.pointerdown={Window.focus(id)}
      on.input={workshop.adjust(control, value)}
      on.change={workshop.catch_up_and_finish_gesture()}
      // There's no change event if a drag ends where it began, though a key may have saved another
      // setting meanwhile. Nor is there a pointerup while a second button of the mouse is down.
      on.pointerup={workshop.catch_up_and_finish_gesture()}
      on.lostpointercapture={workshop.catch_up_and_finish_gesture()}
      on.pointercancel={workshop.cancel_drag()}
      ...
    />
    if surveyor.is_on { <SliderStrip control={control}/> }
  </div>
}

view LitersField(label: Str, liters: Int, on.enter: Int) {
  <div class="input liters">
    <input inputmode="numeric" aria-label={label} value={liters} on.change={on.enter(value)}/>
    <span>"L"</span>
  </div>
}
