// The picture of the mountain, from back to front.
import ../rules/mountain { post_count }
import ../rules/rig { Rig }
import ../state/playback
import ../state/probe
import ../state/surveyor
import ../state/workshop
import ./cars
import ./drawing
import ./drops
import ./handles
import ./labels
import ./post_strips
import ./railway
import ./room { Room }
import ./scenery
import ./signs
import ./sizes { Layout }

// The picture shrinks with the window, and the type on its signs mustn't.
var window_width = Window.size().0

task follow_window {
  loop {
    await Window.wait_for(["resize"])
    @window_width = Window.size().0
  }
}

pub view Scene() {
  live site = workshop.site
  live track = workshop.track
  live rig = workshop.frame.rig
  live drop_middles = drops.place(@track, workshop.shown.trips)
  live layout = Layout { type_size: sizes.type_size(@window_width), has_strips: surveyor.is_on }
  live splashes = rig.splashes(workshop.shown.liters, workshop.shown.trips, @rig.piano_at)
  live room = Room(workshop.shown, @site, @track, @layout)
  live placed = labels.place(@splashes, @room)

  // The run whose verdict is showing, and the middle of its sign.
  live signed = playback.verdict.map(ended => (ended, labels.place_sign(ended, @placed.left)))

  <svg
    class="scene"
    class.wrecked={playback.outcome == :crashed}
    viewBox="0 0 {drawing.width} {drawing.height}"
    role="group"
    aria-label="The railway"
    on.pointerdown={handles.press(event)}
    on.pointermove={if handles.is_dragging(event) { handles.drag(event) }}
    on.pointerup={if handles.is_dragging(event) { workshop.catch_up_and_finish_gesture() }}
    on.pointercancel={if handles.is_dragging(event) { workshop.cancel_drag() }}
  >
    <scenery.Sky/>
    <scenery.Peaks/>
    <scenery.Pines site={@site}/>
    <railway.Trestle track={@track}/>
    <scenery.Ground site={@site}/>
    <scenery.Hotel site={@site} is_lit={playback.outcome == :delivered}/>
    <scenery.Foreground chosen={workshop.chosen}/>
    <signs.SpeedSign site={@site}/>
    if @signed is some((ended, sign)) {
      <signs.EndSign ended={ended} middle={sign} scale={@layout.sign_scale()}/>
    }
    <railway.Line site={@site} track={@track}/>
    <railway.Rope track={@track} rig={@rig}/>
    for index, trip in workshop.shown.trips key index {
      <handles.TripStem
        trip={trip}
        middle={@drop_middles[index]}
        is_struck={@rig.piano_at >= trip.step()}
      />
    }
    if surveyor.named_post is some(index) and @signed is some((ended, sign)) {
      <signs.PostMark
        index={index}
        height={ended.plan.heights[index]}
        middle={labels.place_mark(index, ended, sign, @placed.left)}
        size={@layout.mark_size()}
      />
    }
    for index in 0..post_count { <handles.PostHandle index={index}/> }
    if probe.step is some(step) { <g class="ghosts"><Cars rig={workshop.journey[step]}/></g> }
    <g class="cars"><Cars rig={@rig}/></g>
    if surveyor.is_on {
      for index in 0..post_count { <post_strips.PostStrip index={index}/> }
    }
    for i, splash in @splashes key splash.tank_at {
      <signs.Splash
        from={drawing.spot(@track.points[splash.tank_at])}
        liters={splash.liters}
        label={@placed.middles[i]}
        type_size={@layout.type_size}
      />
    }
    if playback.outcome is some(outcome) {
      <signs.Flourish from={drawing.spot(@track.points[@rig.piano_at])} outcome={outcome}/>
    }
    // These come last, so that no stem, post or car can hide one.
    for index, middle in @drop_middles key index {
      <handles.TripHandle index={index} middle={middle}/>
    }
  </svg>
}

view Cars(rig: Rig) {
  <cars.TankCar track={workshop.track} rig={rig} capacity={workshop.site.tank}/>
  <cars.PianoCar track={workshop.track} rig={rig} shape={workshop.site.piano.shape}/>
}
