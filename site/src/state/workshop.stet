// The mountain that's open, and the plan that's being made for it.
import ../rules/attempt { Attempt }
import ../rules/bench { Bench }
import ../rules/control { Control }
import ../rules/mountain { Mountain }
import ../rules/plan { Change, Plan, PostIndex }
import ../rules/proposal { Proposal }
import ../rules/rig
import ../rules/run { Frame }
import ./playback
import ./probe
import ./runs
import ./saved

pub type Handle = post(PostIndex) | trip(Size)

// A handle that a pointer is dragging. The offset is from the pointer to its place on the rails.
pub data Grip { handle: Handle, pointer: Int, offset_x: F64, offset_y: F64 }

pub var chosen = saved.last_mountain()
pub var grip: Grip? = none

var benches = Mountain.all.map(on => Bench(saved.own_plan(on)))

// While a handle or a slider is being dragged, this is the plan as far as it has got.
var dragged: Plan? = none

fn open_bench() -> Bench { @benches[Int(@chosen)] }

// The plan that's drawn and run. It may be a friend's, and then it isn't `saved.own_plan`.
pub live shown = @dragged else open_bench().shown()

pub live can_undo = open_bench().can_undo()
pub live can_redo = open_bench().can_redo()
pub live site = @chosen.site()
pub live track = @shown.track(@site)
pub live journey = rig.journey(@shown.liters, @shown.trips)
pub live frame = playback.frame else Frame { rig: @journey[0], speed: 0, seconds: 0.0 }

// Wherever the plan came from, it can be built here.
tested claim @shown.fits(@chosen.site())

// Every change starts from the plan that's saved, so none can undo work that this tab hasn't seen.
tested claim Mountain.all.all(on => @benches[Int(on)].own() == saved.own_plan(on))

// The cars are never on a run of some other plan, and a verdict is never another mountain's.
tested claim if playback.ride is some(ride) { ride.on == @chosen and ride.plan == @shown }
tested claim if playback.finished is some(ended) { ended.on == @chosen }

pub fn open(next: Mountain) {
  if next == @chosen { return }
  catch_up_and_finish_gesture()
  @chosen = next
  playback.forget()
  probe.key_to(none)
  saved.keep_mountain(next)
}

pub fn release_or_skip() {
  if playback.is_playing { return playback.finish() }
  catch_up_and_finish_gesture()
  probe.key_to(none)
  playback.start(Attempt(@shown, @chosen))
}

// Every run is logged. This returns false for a friend's railway, which counts for nothing more.
pub fn count_run(ended: Attempt) -> Bool {
  runs.add(ended)
  is_own = ended.plan == saved.own_plan(ended.on)
  if is_own { saved.keep_if_best(ended) }
  is_own
}

// The cars can't stay on a run that was made for some other plan.
fn rewind_if_changed() {
  if playback.ride is some(ride) and ride.plan != @shown { playback.rewind() }
}

// Changes the open mountain's bench, and brings the cars and what's saved into line with it.
fn change_bench(step: fn(edit Bench)) {
  step(edit @benches[Int(@chosen)])
  rewind_if_changed()
  own = open_bench().own()
  if own != saved.own_plan(@chosen) { saved.keep_own_plan(@chosen, own) }
}

// Takes up what another tab has saved.
pub fn follow_saved() {
  if open_bench().own() != saved.own_plan(@chosen) { cancel_drag() }
  for on in Mountain.all { @benches[Int(on)].follow(saved.own_plan(on)) }
  rewind_if_changed()
}

pub fn grab(grip_taken: Grip) {
  catch_up_and_finish_gesture()
  @grip = grip_taken
}

// Makes one of a gesture's many changes, which Undo will take back together.
pub fn adjust(control: Control, setting: Int) {
  @dragged = control.set(@shown, @site, setting)
  rewind_if_changed()
}

// Every change begins here, so the tab first takes up any save of another tab's that it has missed.
// If that's of this mountain, it calls the gesture off.
pub fn catch_up_and_finish_gesture() {
  saved.catch_up()
  @grip = none
  reached = @dragged.take() else return
  change_bench(bench => bench.change_to(reached))
}

pub fn cancel_drag() {
  @grip = none
  @dragged = none
}

// Makes a change that has no gesture, as one step that can be undone.
pub fn make(change: Change) {
  catch_up_and_finish_gesture()
  var changed = copy @shown
  changed.apply(change, @site)
  change_bench(bench => bench.change_to(changed))
}

// Puts another whole plan on show, after finishing any gesture that's under way.
fn replace_shown(step: fn(edit Bench)) {
  catch_up_and_finish_gesture()
  change_bench(step)
}

// Takes up a whole plan as the player's own, in one step that can be undone.
pub fn adopt(other: Plan) { replace_shown(bench => bench.change_to(other)) }

pub fn show_shared(shared: Plan) { replace_shown(bench => bench.show_shared(shared)) }

pub fn step_back() { replace_shown(bench => bench.undo()) }

pub fn step_forward() { replace_shown(bench => bench.redo()) }

// A proposal is only good for the plan that ran, which another tab may have just changed.
pub fn try_out(offered: Proposal, ran: Plan) {
  catch_up_and_finish_gesture()
  if @shown == ran { adopt(offered.applied_to(ran, @site)) }
}
