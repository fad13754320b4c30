// The two cars. Each has a wedge of a chassis, which keeps its load level on any slope.
import ../rules/mountain { PianoShape }
import ../rules/rig { Rig }
import ../rules/track { Step, Track }
import ./drawing { Spot }

const half_wheelbase = 17.0
const wheel_radius = 5.5
const tank_depth = 30.0

view Car(track: Track, step: Step, children: view(), ...g) {
  live slope = track.slope_above(step)
  live axle = Spot { x: -@slope.sine * wheel_radius, y: -@slope.cosine * wheel_radius }
  live wheels =
    [-half_wheelbase, half_wheelbase].map(it => @axle.plus(@slope.cosine * it, -@slope.sine * it))
  live deck = @axle.plus(0.0, -@slope.sine.abs() * half_wheelbase - 9.0)

  <g transform={drawing.spot(track.points[step]).translation()} ...>
    <polygon
      class="chassis"
      points={drawing.outline(@wheels + [@deck.plus(23.0, 0.0), @deck.plus(-23.0, 0.0)])}
    />
    for i, wheel in @wheels key i { <circle class="wheel" cx={wheel.x} cy={wheel.y} r="4"/> }
    <g transform={@deck.plus(0.0, -2.0).translation()}>children()</g>
  </g>
}

pub view TankCar(track: Track, rig: Rig, capacity: Int) {
  live level = tank_depth * F64(rig.aboard) / F64(capacity)

  <Car class="car tank-car" track={track} step={rig.tank_at}>
    <rect class="tank-glass" x="-20" y="-32" width="40" height="32" rx="3"/>
    <rect class="tank-water" x="-20" y={-@level} width="40" height={@level}/>
    <path class="tank-hoops" d="M-20 0v-32h40V0zM-7 0v-32M7 0v-32M-6-35H6"/>
  </Car>
}

pub view PianoCar(track: Track, rig: Rig, shape: PianoShape) {
  <Car class="car piano-car" track={track} step={rig.piano_at}>
    <g class="piano">
      if shape == :grand {
        <path class="lacquer" d="M-25-25h48q5 0 5 5v7h-6l-1 13h-3l-1-13h-31l-1 13h-3l-1-13h-6z"/>
        <path class="lacquer" d="M-14-26l37-21 2 3-9 5 3 14h-2l-3-13z"/>
        <path class="ivory" d="M-24-22h24v6h-24z"/>
        <path class="ebony" d="M-21-20.5h20"/>
      } else {
        <path class="lacquer" d="M-21-38h42v4h-2v14h3v9h-3V0h-38v-11h-3v-9h3v-14h-2z"/>
        <path class="ivory" d="M-19-19h38v6h-38zM-6-31H6v9H-6z"/>
        <path class="ebony" d="M-16-17.5h33"/>
      }
    </g>
  </Car>
}
