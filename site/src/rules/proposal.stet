// The single change that the foreman thinks best.
import ./control { Control }
import ./mountain { Site }
import ./plan { Plan }
import ./sweep { Ending, Sweep }

pub data Proposal { control: Control, setting: Int, ending: Ending }

pub fn Proposal.applied_to(self, plan: Plan, site: Site) -> Plan {
  @control.set(plan, site, @setting)
}

pub fn beats(one: Ending, other: Ending) -> Bool {
  // A delivery beats a crash, which beats a stall, and deliveries are all equal.
  claim if other.outcome == :delivered { not result }
  claim if one.outcome != other.outcome {
    result == (one.outcome == :delivered or other.outcome == :stalled)
  }

  claim if one.outcome == :crashed and other.outcome == :crashed {
    result == (one.speed < other.speed)
  }

  claim if one.outcome == :stalled and other.outcome == :stalled {
    result == (one.steps > other.steps)
  }

  merit(one) > merit(other)
}

fn merit(ending: Ending) -> (Int, Int) {
  match ending.outcome {
    :delivered => (2, 0)
    :crashed => (1, -ending.speed)
    :stalled => (0, ending.steps)
  }
}

// The best of the sweeps' settings, if any beats how the plan itself ran. A tie goes to the earlier
// sweep.
pub fn best_of(sweeps: [Sweep], ran: Ending, plan: Plan, site: Site) -> Proposal? {
  var best: Proposal? = none
  for swept in sweeps {
    offered = best_setting(swept, plan, site)
    if beats(offered.ending, best?.ending else ran) { best = offered }
  }

  best
}

// A tie goes to the setting that's nearest the present one, and then to the lower.
fn best_setting(swept: Sweep, plan: Plan, site: Site) -> Proposal {
  (low, present) = (swept.control.low(site), swept.control.setting_in(plan))
  var best = 0
  for i, ending in swept.endings {
    is_nearer = (low + i - present).abs() < (low + best - present).abs()
    if beats(ending, swept.endings[best])
        or (is_nearer and not beats(swept.endings[best], ending)) {
      best = i
    }
  }

  Proposal { control: swept.control, setting: low + best, ending: swept.endings[best] }
}
