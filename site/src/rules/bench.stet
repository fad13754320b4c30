// The work on one mountain: the player's plan, a friend's that may be shown in its place, and Undo.
import extra/undo
import ./plan { Plan }

data Version { own: Plan, shared: Plan? = none }

pub type Bench { now: Version, history: undo.History<Version> }

pub fn Bench.new(own: Plan) -> Bench {
  Bench { now: Version { own }, history: undo.History<Version>.new() }
}

// The plan that's saved.
pub fn Bench.own(self) -> Plan { @now.own }

// The plan that's drawn and run.
pub fn Bench.shown(self) -> Plan { @now.shared else @now.own }

pub fn Bench.change_to(edit self, plan: Plan) {
  // A friend's plan becomes the player's own only when the player really changes it.
  claim @shown() == plan
  claim @own() == (if plan == (old self).shown() { (old self).own() } else { plan })

  if plan != @shown() { @step_to(Version { own: plan }) }
}

pub fn Bench.show_shared(edit self, plan: Plan) {
  // Looking at a friend's railway never costs the player their own.
  claim @shown() == plan and @own() == (old self).own()

  if plan != @shown() { @step_to(Version { own: @now.own, shared: plan }) }
}

fn Bench.step_to(edit self, take next: Version) { @history.record(replace(edit @now, next)) }

// Takes up another tab's work. The history goes, or Undo would erase that work.
pub fn Bench.follow(edit self, saved: Plan) {
  claim @own() == saved

  if saved == @now.own { return }
  before = replace(edit self, Bench(saved))
  if before.now.shared is some(plan) { @show_shared(plan) }
}

pub fn Bench.can_undo(self) -> Bool { @history.can_undo() }

pub fn Bench.can_redo(self) -> Bool { @history.can_redo() }

pub fn Bench.undo(edit self) { @history.undo(edit @now) }

pub fn Bench.redo(edit self) { @history.redo(edit @now) }
