// The single change that the foreman thinks best.
import ./control { Control }
import ./mountain { Site }
import ./plan { Plan }
import ./sweep { Ending, Sweep }

const round_liters = 10

pub data Proposal { control: Control, setting: Int, ending: Ending }

pub fn Proposal.applied_to(self, plan: Plan, site: Site) -> Plan {
  @control.set(plan, site, @setting)
}

// Liters that deliver go on to the next round figure, to leave a little to spare. A narrow range
// may end before that, and then they stay as they are.
pub fn Proposal.rounded(self, plan: Plan, site: Site) -> Proposal {
  proved require @control.is_on(plan, site)
  claim result.is_rounding_of(self, plan, site)

  // A round figure never costs the delivery, or has him ask for more where he asked for less.
  spec present = @control.setting_in(plan)
  claim result.control == @control and result.ending.outcome == @ending.outcome
  claim (result.setting > present) == (@setting > present)

  if not @control.is_in_liters() or @ending.outcome != :delivered { return self }
  is_more = @setting > @control.setting_in(plan)
  setting = round_liters
    * (if is_more { @setting.ceil_div(round_liters) } else { @setting.floor_div(round_liters) })
  if setting == @setting or setting > @control.high(site) { return self }
  ending = Ending(@control.set(plan, site, setting).run(site))
  if ending.outcome == :delivered { Proposal { control: @control, setting, ending } } else { self }
}

// It has the next multiple of 10 L, if that's within the limits and both figures deliver. Otherwise
// it's the exact proposal.
pub spec fn Proposal.is_rounding_of(self, exact: Proposal, plan: Plan, site: Site) -> Bool {
  (control, spare) = (exact.control, exact.setting.floor_mod(10))
  is_more = exact.setting > control.setting_in(plan)
  next = exact.setting - spare + (if is_more { 10 } else { 0 })
  if control is :load | :trip_liters(_) | :new_trip
      and exact.ending.outcome == :delivered
      and spare != 0
      and next <= site.tank
      and sweep.ending_at(plan, site, control, next).outcome == :delivered {
    @control == control
      and @setting == next
      and @ending == sweep.ending_at(plan, site, control, next)
  } else {
    self == exact
  }
}

pub fn beats(one: Ending, other: Ending) -> Bool {
  // A delivery beats a crash, which beats a stall, and deliveries are all equal.
  claim if other.outcome == :delivered { not result }
  claim if one.outcome != other.outcome {
    result == (one.outcome == :delivered or other.outcome == :stalled)
  }

  claim if one.outcome == :crashed and other.outcome == :crashed {
    result == (one.speed < other.speed)
  }

  claim if one.outcome == :stalled and other.outcome == :stalled {
    result == (one.steps > other.steps)
  }

  merit(one) > merit(other)
}

fn merit(ending: Ending) -> (Int, Int) {
  match ending.outcome {
    :delivered => (2, 0)
    :crashed => (1, -ending.speed)
    :stalled => (0, ending.steps)
  }
}

// The best of the sweeps' settings, if any beats how the plan itself ran. A tie goes to the earlier
// sweep.
pub fn best_of(sweeps: [Sweep], ran: Ending, plan: Plan, site: Site) -> Proposal? {
  claim every swept in sweeps { is_unbeaten_in(swept, result?.ending else ran) }
  claim if result is some(it) {
    beats(it.ending, ran) and it.is_first_among(sweeps, plan, site)
  }

  var best: Proposal? = none
  for swept in sweeps {
    offered = best_setting(swept, plan, site)
    if beats(offered.ending, best?.ending else ran) { best = offered }
  }

  best
}

fn best_setting(swept: Sweep, plan: Plan, site: Site) -> Proposal {
  claim result.is_pick_of(swept, plan, site) and is_unbeaten_in(swept, result.ending)

  (low, present) = (swept.control.low(site), swept.control.setting_in(plan))
  var best = 0
  for i, ending in swept.endings {
    invariant 0 <= best and (best < i or best == 0)
    invariant every j in 0..i { not beats(swept.endings[j], swept.endings[best]) }

    is_nearer = (low + i - present).abs() < (low + best - present).abs()
    if beats(ending, swept.endings[best])
        or (is_nearer and not beats(swept.endings[best], ending)) {
      best = i
    }
  }

  Proposal { control: swept.control, setting: low + best, ending: swept.endings[best] }
}

pub spec fn is_unbeaten_in(swept: Sweep, ending: Ending) -> Bool {
  every other in swept.endings { not beats(other, ending) }
}

// It comes from one of the sweeps, and beats every setting of the sweeps before that one.
pub spec fn Proposal.is_first_among(self, sweeps: [Sweep], plan: Plan, site: Site) -> Bool {
  any at, swept in sweeps {
    @is_pick_of(swept, plan, site) and every earlier in sweeps[..at] {
      every other in earlier.endings { beats(@ending, other) }
    }
  }
}

// It's one of the sweep's settings, and it beats each of the others or wins the tie.
spec fn Proposal.is_pick_of(self, swept: Sweep, plan: Plan, site: Site) -> Bool {
  low = @control.low(site)
  @control == swept.control
    and swept.endings.get(@setting - low) == @ending
    and every i, other in swept.endings {
      beats(@ending, other) or wins_tie(@setting, low + i, @control.setting_in(plan))
    }
}

// A tie goes to the setting that's nearest the present one, and then to the lower.
spec fn wins_tie(setting: Int, other: Int, present: Int) -> Bool {
  (distance, other_distance) = ((setting - present).abs(), (other - present).abs())
  distance < other_distance or (distance == other_distance and setting <= other)
}
