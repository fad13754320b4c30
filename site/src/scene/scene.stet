// The picture of the mountain, from back to front.
import ../rules/mountain { post_count }
import ../state/workshop
import ./cars
import ./drawing
import ./handles
import ./railway
import ./scenery

pub view Scene() {
  live site = workshop.site
  live track = workshop.track
  live rig = workshop.journey[0]

  <svg
    class="scene"
    viewBox="0 0 {drawing.width} {drawing.height}"
    role="group"
    aria-label="The railway"
    on.pointerdown={handles.press(event)}
    on.pointermove={if handles.is_dragging(event) { handles.drag(event) }}
    on.pointerup={if handles.is_dragging(event) { workshop.finish_gesture() }}
    on.pointercancel={if handles.is_dragging(event) { workshop.cancel_drag() }}
  >
    <scenery.Sky/>
    <scenery.Peaks/>
    <scenery.Pines site={@site}/>
    <railway.Trestle track={@track}/>
    <scenery.Hotel site={@site} is_lit={false}/>
    <scenery.Ground site={@site}/>
    <scenery.Foreground chosen={workshop.chosen}/>
    <railway.Line site={@site} track={@track}/>
    <railway.Rope track={@track} rig={@rig}/>
    for index, trip in workshop.draft.trips key index {
      <handles.TripHandle index={index} trip={trip} is_struck={@rig.piano_at >= trip.step()}/>
    }
    for index in 0..post_count { <handles.PostHandle index={index}/> }
    <cars.TankCar track={@track} rig={@rig} capacity={@site.tank}/>
    <cars.PianoCar track={@track} rig={@rig} is_grand={@site.piano.ends_with("grand")}/>
  </svg>
}
