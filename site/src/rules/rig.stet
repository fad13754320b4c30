// The two cars, their rope and their water. Where the cars are and what's in the tank depend only
// on how far the rope has run, and not on how fast, so this file knows nothing about forces.
import json { Json }
import ./track { Step, steps }

pub type Liters = Int where 0 <= it <= 9_999

// A trip never stands in a station.
pub const first_place = 1
pub const last_place = 99

// How far down the line a trip stands, as a percentage of the track's length. So a trip is always
// on the track, however that's reshaped.
pub type Place = Int where first_place <= it <= last_place

// A lever beside the rails, which knocks water out of the tank as it passes.
pub data Trip { place: Place, liters: Liters }
pub Trip is Json

// How many steps the cars have traveled when the tank reaches this place.
pub fn step_of(place: Place) -> Step { place * steps / 100 }

// The step at which the tank strikes this trip.
pub fn Trip.step(self) -> Step {
  claim result * 100 == @place * steps

  step_of(@place)
}

pub type Rig {
  pub readonly piano_at: Step,
  pub readonly tank_at: Step,
  pub readonly loaded: Liters,
  pub readonly aboard: Liters,
  pub readonly dumped: Liters,
}
  // The rope runs from one car up to the pulley and down to the other, and its length is fixed.
  claim (steps - @piano_at) + (steps - @tank_at) == steps
  // No water is made or lost.
  claim @aboard + @dumped == @loaded

pub fn Rig.new(loaded: Liters) -> Rig {
  Rig { piano_at: 0, tank_at: steps, loaded, aboard: loaded, dumped: 0 }
}

// Runs one step of rope over the pulley. A trip can't take more water than there is.
fn Rig.advance(edit self, trips: [Trip]) {
  proved require @piano_at < steps

  traveled = @piano_at + 1
  @piano_at += 1
  @tank_at -= 1
  @dumped = min(@loaded, liters_asked(trips, traveled))
  @aboard = @loaded - @dumped
}

fn liters_asked(trips: [Trip], traveled: Int) -> Int {
  trips.sum(trip => if trip.step() <= traveled { Int(trip.liters) } else { 0 })
}

// Each trip that the tank has reached has had its water, until the tank runs dry.
pub spec fn dumped_by(loaded: Int, trips: [Trip], traveled: Int) -> Int {
  min(loaded, trips.sum(trip => if trip.step() <= traveled { Int(trip.liters) } else { 0 }))
}

// The rig at every step from the valley to the summit, if nothing were to stop it.
pub fn journey(loaded: Liters, trips: [Trip]) -> List<Rig> {
  claim result.size == steps + 1

  // The piano has always climbed just as far as the tank has descended.
  claim every traveled, rig in result {
    rig.piano_at == traveled and steps - rig.tank_at == traveled
  }

  claim every rig in result { rig.aboard + rig.dumped == loaded }
  claim every traveled, rig in result { rig.dumped == dumped_by(loaded, trips, traveled) }

  var rig = Rig(loaded)
  var rigs: List<Rig> = [rig]
  for _ in 0..steps {
    rig.advance(trips)
    rigs.push(rig)
  }

  rigs
}

// The water that left the tank at one place, however many trips stand there.
pub data Splash { tank_at: Step, liters: Int }

// The splashes that have been made after this many steps, in the order that they were made.
pub fn splashes(loaded: Liters, trips: [Trip], traveled: Step) -> List<Splash> {
  // No liter is shown twice, and none is left out.
  claim result.sum(it => it.liters) == dumped_by(loaded, trips, traveled)

  // Each is at a place that the tank has reached, and holds just what was dumped there.
  claim every splash in result {
    splash.tank_at >= steps - traveled and was_dumped(splash, loaded, trips)
  }

  claim every i in 1..result.size { result[i].tank_at < result[i - 1].tank_at }

  var rig = Rig(loaded), made = List<Splash>()
  for step in 0..traveled {
    invariant made.sum(it => it.liters) == rig.dumped
    invariant rig.dumped == dumped_by(loaded, trips, step)
    invariant every it in made { it.tank_at >= rig.tank_at and was_dumped(it, loaded, trips) }

    before = rig.aboard
    rig.advance(trips)
    if rig.aboard < before {
      made.push(Splash { tank_at: rig.tank_at, liters: before - rig.aboard })
    }
  }

  made
}

spec fn was_dumped(splash: Splash, loaded: Int, trips: [Trip]) -> Bool {
  struck = steps - splash.tank_at
  lost = dumped_by(loaded, trips, struck) - dumped_by(loaded, trips, struck - 1)
  splash.liters == lost and lost > 0
}
