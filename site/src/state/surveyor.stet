// Keeps the survey up with the plan on show. The work is done off the page's thread.
import storage
import worker
import ../rules/control { Control }
import ../rules/plan { PostIndex }
import ../rules/strip { Strip }
import ../rules/survey { Survey }
import ./playback
import ./workshop

// A drag changes the plan on every frame, so the work waits for a pause.
const pause = 150ms
const retry_after = 2s

live switch = storage.slot("survey", false)
pub live is_on = @switch.value

// The newest survey, and that of the last run, to which Undo often goes back. They're only ever
// read by asking them about the plan on show.
var kept: List<Survey> = []

// Whether the last try at fetching the worker failed.
pub var is_cut_off = false

pub live current = @kept.first_where(it => it.is_of(workshop.shown, workshop.chosen))
pub live is_behind = @current is none

// The foreman needs a survey of a plan that has just failed, even if the player isn't shown it.
pub live needs_remedy = playback.finished is some(ended)
  and ended.run.outcome != :delivered
  and ended.plan == workshop.shown

// The post that the proposal on show names. A proposal shows as part of a verdict.
pub live named_post: PostIndex? = if playback.verdict is not none
    and @needs_remedy
    and @current?.proposal?.control is some(:post(named)) {
  named
} else {
  none
}

var focused_post: PostIndex? = none

// The post whose ranges are given in words.
pub live listed_post = if workshop.grip?.handle is some(:post(held)) { held } else { @focused_post }

pub fn turn(is_wanted: Bool) { @switch.set(is_wanted) }

pub fn focus_on(post: PostIndex?) { @focused_post = post }

pub fn strip_of(wanted: Control) -> Strip? {
  @kept.filter_map(it => it.strip(wanted, workshop.shown, workshop.chosen)).first()
}

task catch_up {
  run while (@is_on or @needs_remedy) and @is_behind
  restart on workshop.shown, workshop.chosen

  (plan, on) = (workshop.shown, workshop.chosen)
  await sleep(pause)
  loop {
    made = await worker.run(() => survey.make(plan, on))
    @is_cut_off = made is none
    if made is some(done) {
      @kept.retain(it => playback.finished is some(ran) and it.is_of(ran.plan, ran.on))
      @kept.push(done)
      return
    }

    await sleep(retry_after)
  }
}
