// A plan that has been run on a mountain, and the stars that it earned.
import ./mountain { Mountain, Site }
import ./plan { Plan }
import ./rig
import ./run { Run }
import ./track { Track, steps }

pub type Goal = water | time | cost

pub type Attempt {
  pub readonly on: Mountain,
  pub readonly plan: Plan,
  pub readonly track: Track,
  pub readonly run: Run,
  // There's a star for each goal that was met.
  pub readonly stars: List<Goal>,
}
  claim @plan.fits(@on.site())
  // It was run on its own plan's track, with that plan's water and trips, and its mountain's piano.
  claim identical(@track, @plan.track(@on.site()))
  claim identical(@run, Run(@track, @on.site().order, @plan.liters, @plan.trips))
  claim @stars == stars_earned(@plan, @on.site(), @run)
  // Each of those has passed its checks for finite numbers once, so a replay passes them too.
  claim @plan.track(@on.site()) returns _
  claim @plan.run(@on.site()) returns _
  claim stars_earned(@plan, @on.site(), @run) returns _

pub fn Attempt.new(plan: Plan, on: Mountain) -> Attempt {
  require plan.fits(on.site())
  claim result.on == on and result.plan == plan

  // It's delivered exactly when it arrives below the speed that's marked on its own mountain.
  spec last = result.run.last()
  claim (result.run.outcome == :delivered)
    == (last.rig.piano_at == steps and last.speed < on.site().order.speed_limit)

  // However cheap or quick it was, a piano that's stuck or smashed earns nothing.
  claim if not result.stars.is_empty() {
    last.rig.piano_at == steps and last.speed < on.site().order.speed_limit
  }

  // The water that's accounted for is the water that the player asked for, and it's dumped by the
  // trips that the player placed.
  claim every frame in result.run.frames { frame.rig.aboard + frame.rig.dumped == plan.liters }
  claim every traveled, frame in result.run.frames {
    frame.rig.dumped == rig.dumped_by(plan.liters, plan.trips, traveled)
  }

  site = on.site()
  run = plan.run(site)
  Attempt { on, plan, track: plan.track(site), run, stars: stars_earned(plan, site, run) }
}

pub fn stars_earned(plan: Plan, site: Site, run: Run) -> List<Goal> {
  // A delivery has one star for each goal that it meets, and no other.
  spec is_delivered = run.outcome == :delivered
  claim result.has(:water) == (is_delivered and plan.liters <= site.goals.liters)
  claim result.has(:time)
    == (is_delivered and tenths(run.last().seconds) <= site.goals.seconds * 10)
  claim result.has(:cost) == (is_delivered and plan.francs(site) <= site.goals.francs)
  claim result.size == Goal.all.count(goal => result.has(goal))

  var stars = List<Goal>()
  if run.outcome == :delivered {
    if plan.liters <= site.goals.liters { stars.push(:water) }
    if tenths(run.last().seconds) <= site.goals.seconds * 10 { stars.push(:time) }
    if plan.francs(site) <= site.goals.francs { stars.push(:cost) }
  }

  stars
}

// The stopwatch rounds up, so a run that misses its goal never looks as if it met it.
pub fn tenths(seconds: F64) -> Int { (seconds * 10.0).ceil().to_int_clamped(0) }

pub fn Attempt.meters_climbed(self) -> F64 { @track.meters(@run.last().rig.piano_at) }
