// The mountain that's open, and the plan that's being made for it.
import ../rules/attempt { Attempt }
import ../rules/bench { Bench }
import ../rules/mountain { Mountain }
import ../rules/plan { Change, Plan, PostIndex }
import ../rules/proposal { Proposal }
import ../rules/rig
import ../rules/run { Frame }
import ./playback
import ./probe
import ./runs
import ./saved

pub type Handle = post(PostIndex) | trip(Size)

// A handle that a pointer is dragging. The offset is from the pointer to its place on the rails.
pub data Grip { handle: Handle, pointer: Int, offset_x: F64, offset_y: F64 }

pub var chosen = saved.last_mountain()
pub var grip: Grip? = none

var benches = Mountain.all.map(on => Bench(saved.own_plan(on)))

// While a handle or a slider is being dragged, this is the plan as far as it has got.
var dragged: Plan? = none

// The plan that's drawn and run. It may be a friend's, and then it isn't `saved.own_plan`.
pub live shown = @dragged else @benches[Int(@chosen)].shown()

pub live can_undo = @benches[Int(@chosen)].can_undo()
pub live can_redo = @benches[Int(@chosen)].can_redo()
pub live site = @chosen.site()
pub live track = @shown.track(@site)
pub live journey = rig.journey(@shown.liters, @shown.trips)
pub live frame = playback.frame else Frame { rig: @journey[0], speed: 0, seconds: 0.0 }

// Wherever the plan came from, it can be built here.
tested claim @shown.fits(@chosen.site())

// Every change starts from the plan that's saved, so none can undo work that this tab hasn't seen.
tested claim Mountain.all.all(on => @benches[Int(on)].own() == saved.own_plan(on))

// The cars are never on a run of some other plan, and a verdict is never another mountain's.
tested claim if playback.ride is some(ride) { ride.on == @chosen and ride.plan == @shown }
tested claim if playback.finished is some(ended) { ended.on == @chosen }

pub fn open(next: Mountain) {
  if next == @chosen { return }
  finish_gesture()
  @chosen = next
  playback.forget()
  probe.key_to(none)
  saved.keep_mountain(next)
}

pub fn release_or_skip() {
  if playback.is_playing { return playback.finish() }
  finish_gesture()
  probe.key_to(none)
  playback.start(Attempt(@shown, @chosen))
}

// Every run is logged. This returns false for a friend's railway, which counts for nothing more.
pub fn count_run(ended: Attempt) -> Bool {
  runs.add(ended)
  is_own = ended.plan == saved.own_plan(ended.on)
  if is_own { saved.keep_if_best(ended) }
  is_own
}

// The cars can't stay on a run that was made for some other plan.
fn rewind_if_changed() {
  if playback.ride is some(ride) and ride.plan != @shown { playback.rewind() }
}

fn settle() {
  rewind_if_changed()
  own = @benches[Int(@chosen)].own()
  if own != saved.own_plan(@chosen) { saved.keep_own_plan(@chosen, own) }
}

// Takes up what another tab has saved.
pub fn follow_saved() {
  if @benches[Int(@chosen)].own() != saved.own_plan(@chosen) { cancel_drag() }
  for on in Mountain.all { @benches[Int(on)].follow(saved.own_plan(on)) }
  rewind_if_changed()
}

pub fn grab(grip_taken: Grip) {
  finish_gesture()
  @grip = grip_taken
}

// Makes one of a gesture's many changes, which Undo will take back together.
pub fn adjust(change: Change) {
  var changed = @shown
  changed.apply(change, @site)
  @dragged = changed
  rewind_if_changed()
}

// Every change begins here, so this is where the tab makes sure that it's up to date.
pub fn finish_gesture() {
  saved.catch_up()
  @grip = none
  reached = @dragged.take() else return
  @benches[Int(@chosen)].change_to(reached)
  settle()
}

pub fn cancel_drag() {
  @grip = none
  @dragged = none
}

pub fn make(change: Change) {
  finish_gesture()
  adjust(change)
  finish_gesture()
}

// Replaces the whole plan, as one step that can be undone.
pub fn adopt(other: Plan) {
  finish_gesture()
  @benches[Int(@chosen)].change_to(other)
  settle()
}

// A proposal is only good for the plan that ran, which another tab may have just changed.
pub fn try_out(offered: Proposal, ran: Plan) {
  finish_gesture()
  if @shown == ran { adopt(offered.applied_to(ran, @site)) }
}

pub fn show_shared(shared: Plan) {
  finish_gesture()
  @benches[Int(@chosen)].show_shared(shared)
  settle()
}

pub fn step_back() {
  finish_gesture()
  @benches[Int(@chosen)].undo()
  settle()
}

pub fn step_forward() {
  finish_gesture()
  @benches[Int(@chosen)].redo()
  settle()
}
