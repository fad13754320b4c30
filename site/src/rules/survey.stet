// Every single change to a plan, tried out.
import ./control { Control }
import ./mountain { Mountain, Site }
import ./plan { Plan }
import ./proposal { Proposal }
import ./strip { Strip }
import ./sweep { Ending, Sweep }

// This is copied out of Wasm, so it has to be plain data, and its claims are on `make`.
pub data Survey { on: Mountain, plan: Plan, strips: List<Strip>, proposal: Proposal? }

export fn make(plan: Plan, on: Mountain) -> Survey {
  require plan.fits(on.site())
  claim result.on == on and result.plan == plan

  // Every control has a strip, and all that it says is what a run would do.
  claim result.strips.map(it => it.control) == control.all_of(plan, on.site())
  claim result.has_true_strips()

  // A proposal can be built, ends just as the foreman says, and beats the plan's own run.
  claim if result.proposal is some(it) { is_sound(it, plan, on.site()) }

  // No single change beats it. If there's no proposal, none beats the plan's own run.
  claim is_unbeaten(result.proposal?.ending else Ending(plan.run(on.site())), plan, on.site())

  // The foreman never leaves a piano stuck or smashed that one change could have delivered.
  claim if plan.run(on.site()).outcome != :delivered and can_deliver(plan, on.site()) {
    result.proposal?.ending.outcome == :delivered
  }

  // He gives liters that deliver as a round figure, unless the next one wouldn't deliver.
  claim if result.proposal is some(it) { it.is_rounding_of(it, plan, on.site()) }

  site = on.site()
  sweeps = control.all_of(plan, site).map(it => Sweep(plan, site, it))
  best = proposal.best_of(sweeps, Ending(plan.run(site)), plan, site)
  offered = best.map(it => it.rounded(plan, site))
  Survey { on, plan, strips: sweeps.map(it => Strip(it, site)), proposal: offered }
}

spec fn Survey.has_true_strips(self) -> Bool {
  every it in @strips { it.is_true_of(@plan, @on.site()) }
}

spec fn is_sound(offered: Proposal, plan: Plan, site: Site) -> Bool {
  changed = offered.applied_to(plan, site)
  offered.control.is_on(plan, site)
    and offered.control.low(site) <= offered.setting <= offered.control.high(site)
    and changed.fits(site)
    and offered.ending == Ending(changed.run(site))
    and proposal.beats(offered.ending, Ending(plan.run(site)))
}

spec fn is_unbeaten(best: Ending, plan: Plan, site: Site) -> Bool {
  every it in control.all_of(plan, site) {
    every setting in it.low(site)..=it.high(site) {
      not proposal.beats(sweep.ending_at(plan, site, it, setting), best)
    }
  }
}

spec fn can_deliver(plan: Plan, site: Site) -> Bool {
  any it in control.all_of(plan, site) {
    any setting in it.low(site)..=it.high(site) {
      sweep.ending_at(plan, site, it, setting).outcome == :delivered
    }
  }
}

pub fn Survey.is_of(self, plan: Plan, on: Mountain) -> Bool { @on == on and @plan == plan }

// A control's strip doesn't depend on its own setting, so it can be aimed at while that's dragged.
pub fn Survey.strip(self, wanted: Control, plan: Plan, on: Mountain) -> Strip? {
  // Whatever was surveyed, a strip is given only if it's true of the plan that's asked about.
  claim if @has_true_strips() and result is some(found) {
    found.control == wanted and found.is_true_of(plan, on.site())
  }

  claim if @is_of(plan, on) and @strips.any(it => it.control == wanted) { result is not none }

  site = on.site()
  low = wanted.low(site)
  if on != @on or plan.trips.size != @plan.trips.size { return none }
  if wanted.set(plan, site, low) != wanted.set(@plan, site, low) { return none }
  prove every setting in low..=wanted.high(site) {
    identical(wanted.set(plan, site, setting), wanted.set(@plan, site, setting))
  } by {
    control.forgets_old_setting(wanted, plan, @plan, site, setting)
  }

  @strips.first_where(it => it.control == wanted)
}
