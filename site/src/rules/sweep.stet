// Runs a plan at every setting of one control. Nothing is estimated or skipped, since one setting
// may deliver where both of its neighbors fail.
import ./control { Control }
import ./mountain { Site }
import ./plan { Plan }
import ./run { Outcome, Run, Speed }
import ./track { Step }

// How a run ends, how many steps it took, and its speed there.
pub data Ending { outcome: Outcome, steps: Step, speed: Speed }

pub fn Ending.new(run: Run) -> Ending {
  Ending { outcome: run.outcome, steps: run.last().rig.piano_at, speed: run.last().speed }
}

// What happens when the player makes this one change and releases the brake.
pub spec fn ending_at(plan: Plan, site: Site, control: Control, setting: Int) -> Ending {
  Ending(control.set(plan, site, setting).run(site))
}

// There's an ending for each setting, lowest first.
pub data Sweep { control: Control, endings: List<Ending> }

pub spec fn Sweep.is_true_of(self, plan: Plan, site: Site) -> Bool {
  low = @control.low(site)
  @endings.size == @control.high(site) - low + 1
    and every i, ending in @endings { ending == ending_at(plan, site, @control, low + i) }
}

pub fn Sweep.new(plan: Plan, site: Site, control: Control) -> Sweep {
  claim result.control == control and result.is_true_of(plan, site)

  // Laying a track takes longer than running on it, so it's laid again only if a post has moved.
  laid = plan.track(site)
  var endings = List<Ending>()
  for setting in control.low(site)..=control.high(site) {
    changed = control.set(plan, site, setting)
    if changed.heights == plan.heights {
      endings.push(Ending(Run(laid, site.order, changed.liters, changed.trips)))
    } else {
      endings.push(Ending(changed.run(site)))
    }
  }

  Sweep { control, endings }
}
