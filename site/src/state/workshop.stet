// The mountain that's open, and the plan that's being made for it.
import extra/undo
import ../rules/attempt { Attempt }
import ../rules/mountain { Mountain }
import ../rules/plan { Change, Plan, PostIndex }
import ../rules/rig
import ../rules/run { Frame }
import ./playback
import ./runs
import ./saved

pub type Handle = post(PostIndex) | trip(Size)

// A handle that a pointer is dragging. The offset is from the pointer to the handle's middle.
pub data Grip { handle: Handle, pointer: Int, offset_x: F64, offset_y: F64 }

pub var chosen = saved.last_mountain()
pub var draft = saved.draft(saved.last_mountain())
pub var grip: Grip? = none
pub var history = undo.History<Plan>.new()

// While a handle or a slider is being dragged, this is the plan from before that began.
var before_gesture: Plan? = none

pub live site = @chosen.site()
pub live track = @draft.track(@site)
pub live journey = rig.journey(@draft.liters, @draft.trips)
pub live frame = playback.frame else Frame { rig: @journey[0], speed: 0, seconds: 0.0 }

// Wherever the plan came from, it can be built here.
tested claim @draft.fits(@chosen.site())

// Every change starts from the plan that's saved, so none can undo work that this tab hasn't seen.
tested claim (@before_gesture else @draft) == saved.draft(@chosen)

// The cars are never on a run of some other plan, and a verdict is never another mountain's.
tested claim if playback.ride is some(ride) { ride.on == @chosen and ride.plan == @draft }
tested claim if playback.finished is some(ended) { ended.on == @chosen }

pub fn open(next: Mountain) {
  if next == @chosen { return }
  finish_gesture()
  @chosen = next
  @draft = saved.draft(next)
  @history.clear()
  playback.forget()
  saved.keep_mountain(next)
}

pub fn release_or_skip() {
  if playback.is_playing { return playback.finish() }
  finish_gesture()
  playback.start(Attempt(@draft, @chosen))
}

pub fn count_run(ended: Attempt) {
  runs.add(ended)
  saved.keep_if_best(ended)
}

// The cars can't stay on a run that was made for some other plan.
fn rewind_if_changed() {
  if playback.ride is some(ride) and ride.plan != @draft { playback.rewind() }
}

fn settle() {
  rewind_if_changed()
  saved.keep_draft(@chosen, @draft)
}

// Takes up another tab's work. The history goes, or Undo would erase that work.
pub fn follow_saved() {
  latest = saved.draft(@chosen)
  if latest == (@before_gesture else @draft) { return }
  @grip = none
  @before_gesture = none
  @draft = latest
  @history.clear()
  rewind_if_changed()
}

pub fn grab(grip_taken: Grip) {
  finish_gesture()
  @grip = grip_taken
}

// Makes one of a gesture's many changes, which Undo will take back together.
pub fn adjust(change: Change) {
  if @before_gesture is none { @before_gesture = @draft }
  @draft.apply(change, @site)
  rewind_if_changed()
}

pub fn finish_gesture() {
  @grip = none
  before = @before_gesture.take() else return
  if before == @draft { return }
  @history.record(before)
  settle()
}

pub fn cancel_drag() {
  if @grip.take() is none { return }
  @draft = @before_gesture.take() else return
}

pub fn make(change: Change) {
  finish_gesture()
  adjust(change)
  finish_gesture()
}

// Replaces the whole plan, as one step that can be undone.
pub fn adopt(other: Plan) {
  finish_gesture()
  @before_gesture = @draft
  @draft = other
  finish_gesture()
}

pub fn step_back() {
  finish_gesture()
  if @history.undo(edit @draft) { settle() }
}

pub fn step_forward() {
  finish_gesture()
  if @history.redo(edit @draft) { settle() }
}
