// Every single change to a plan, tried out.
import ./control { Control }
import ./mountain { Mountain }
import ./plan { Plan }
import ./strip { Strip }
import ./sweep { Sweep }

pub type Survey { pub readonly on: Mountain, pub readonly plan: Plan, strips: List<Strip> }
  // Every control has a strip, and all that it says is what a run would do.
  claim every control in control.all_of(@plan, @on.site()) {
    any it in @strips { it.control == control }
  }
  claim every it in @strips { it.is_true_of(@plan, @on.site()) }

export fn make(plan: Plan, on: Mountain) -> Survey {
  claim result.on == on and result.plan == plan

  site = on.site()
  sweeps = control.all_of(plan, site).map(it => Sweep(plan, site, it))
  Survey { on, plan, strips: sweeps.map(it => Strip(it, site)) }
}

pub fn Survey.is_of(self, plan: Plan, on: Mountain) -> Bool { @on == on and @plan == plan }

// A control's strip doesn't depend on its own setting, so it can be aimed at while that's dragged.
pub fn Survey.strip(self, wanted: Control, plan: Plan, on: Mountain) -> Strip? {
  // Whatever was surveyed, a strip is given only if it's true of the plan that's asked about.
  claim if result is some(found) {
    found.control == wanted and found.is_true_of(plan, on.site())
  }

  claim if @is_of(plan, on) and wanted.is_on(plan, on.site()) { result is not none }

  site = on.site()
  low = wanted.low(site)
  if on != @on or wanted.set(plan, site, low) != wanted.set(@plan, site, low) { return none }
  @strips.first_where(it => it.control == wanted)
}
