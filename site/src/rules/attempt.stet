// A plan that has been run, and the stars that it earned.
import ./mountain { Site }
import ./plan { Plan }
import ./run { Run }
import ./track { Track, steps }

pub type Goal = water | time | cost

pub type Attempt {
  pub readonly plan: Plan,
  pub readonly track: Track,
  pub readonly run: Run,
  // There's a star for each goal that was met.
  pub readonly stars: List<Goal>,
}

pub fn Attempt.new(plan: Plan, site: Site) -> Attempt {
  // However cheap or quick it was, a piano that's stuck or smashed earns nothing.
  claim if not result.stars.is_empty() {
    result.run.last().rig.piano_at == steps and result.run.last().speed < site.order.speed_limit
  }

  // The water that's accounted for is the water that the player asked for.
  claim every frame in result.run.frames { frame.rig.aboard + frame.rig.dumped == plan.liters }

  run = plan.run(site)
  var stars = List<Goal>()
  if run.outcome == :delivered {
    if plan.liters <= site.goals.liters { stars.push(:water) }
    if tenths(run.last().seconds) <= site.goals.seconds * 10 { stars.push(:time) }
    if plan.francs(site) <= site.goals.francs { stars.push(:cost) }
  }

  Attempt { plan, track: plan.track(site), run, stars }
}

// The stopwatch rounds up, so a run that misses its goal never looks as if it met it.
pub fn tenths(seconds: F64) -> Int { (seconds * 10.0).ceil().to_int_clamped(0) }

pub fn Attempt.meters_climbed(self) -> F64 { @track.meters(@run.last().rig.piano_at) }
