// The picture of the mountain, from back to front.
import ../state/workshop
import ./cars
import ./drawing
import ./railway
import ./scenery

pub view Scene() {
  live site = workshop.site
  live track = workshop.track
  live rig = workshop.journey[0]

  <svg
    class="scene"
    viewBox="0 0 {drawing.width} {drawing.height}"
    role="group"
    aria-label="The railway"
  >
    <scenery.Sky/>
    <scenery.Peaks/>
    <scenery.Pines site={@site}/>
    <railway.Trestle track={@track}/>
    <scenery.Hotel site={@site} is_lit={false}/>
    <scenery.Ground site={@site}/>
    <scenery.Foreground chosen={workshop.chosen}/>
    <railway.Line site={@site} track={@track}/>
    <railway.Rope track={@track} rig={@rig}/>
    <cars.TankCar track={@track} rig={@rig} capacity={@site.tank}/>
    <cars.PianoCar track={@track} rig={@rig} is_grand={@site.piano.ends_with("grand")}/>
  </svg>
}
