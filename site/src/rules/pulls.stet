// How hard each car pulls on its end of the rope.
import ./rig { Rig }
import ./track { Track }

const gravity = 9.81
const empty_car_kg = 900

// The share of a car's weight on the rails that resists its rolling.
const rolling_friction = 0.01

// In newtons. Friction is counted in, so the cars gain speed exactly where `water` is the greater.
pub data Pulls { water: F64, piano: F64 }

pub fn of(rig: Rig, track: Track, piano_kg: Int) -> Pulls {
  descent = track.slope_below(rig.tank_at)
  climb = track.slope_above(rig.piano_at)

  // A liter of water weighs a kilogram.
  Pulls {
    water: car_weight(rig.aboard) * (descent.sine - rolling_friction * descent.cosine),
    piano: car_weight(piano_kg) * (climb.sine + rolling_friction * climb.cosine),
  }
}

fn car_weight(cargo_kg: Int) -> F64 { F64(empty_car_kg + cargo_kg) * gravity }

// The rope makes both cars one mass. This is in meters a second, each second.
pub fn acceleration(rig: Rig, track: Track, piano_kg: Int) -> F64 {
  pulls = of(rig, track, piano_kg)
  (pulls.water - pulls.piano) / F64(2 * empty_car_kg + piano_kg + rig.aboard)
}
