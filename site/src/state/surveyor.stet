// Keeps the survey up with the plan on show. The work is done off the page's thread.
import storage
import worker
import ../rules/control { Control }
import ../rules/plan { PostIndex }
import ../rules/strip { Strip }
import ../rules/survey { Survey }
import ./workshop

// A drag changes the plan on every frame, so the work waits for a pause.
const pause = 150ms
const retry_after = 2s

live switch = storage.slot("survey", false)
pub live is_on = @switch.value

// The newest survey. It's only ever read by asking it about the plan on show.
var latest: Survey? = none

// Whether the last try at fetching the worker failed.
pub var is_cut_off = false

live current = if @latest is some(it) and it.is_of(workshop.draft, workshop.chosen) {
  it
} else {
  none
}

pub live is_behind = @current is none

var focused_post: PostIndex? = none

// The post whose ranges are given in words.
pub live listed_post = if workshop.grip?.handle is some(:post(held)) { held } else { @focused_post }

pub fn turn(is_wanted: Bool) { @switch.set(is_wanted) }

pub fn focus_on(post: PostIndex?) { @focused_post = post }

pub fn strip_of(wanted: Control) -> Strip? {
  (try @latest).strip(wanted, workshop.draft, workshop.chosen)
}

task catch_up {
  run while @is_on and @is_behind
  restart on workshop.draft, workshop.chosen

  (plan, on) = (workshop.draft, workshop.chosen)
  await sleep(pause)
  loop {
    made = await worker.run(() => survey.make(plan, on))
    @is_cut_off = made is none
    if made is some(done) {
      @latest = done
      return
    }

    await sleep(retry_after)
  }
}
