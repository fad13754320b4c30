// Plays a run back. The whole run is worked out before the cars move, so its outcome can't depend
// on the frame rate or on whether it's watched.
import ../rules/attempt { Attempt }
import ../sound/speaker
import ../sound/tunes
import ./saved
import ./workshop

// Runs are shown faster than life, and a crawl is hurried further so that nobody has to sit it out.
const usual_rate = 3.0
const longest_showing_seconds = 11.0

// The run that the cars are on or have just ended. It's none while they wait at their stations.
pub var ride: Attempt? = none
pub var is_playing = false

// The last run that reached its end. It's kept while the plan is changed, to compare with.
pub var finished: Attempt? = none

// Whether that run was of the player's own plan. Making the plan theirs later doesn't change this.
pub var was_counted = false

var clock = 0.0

pub live frame = @ride.map(it => it.run.frame_at(@clock))
pub live has_ended = @ride is not none and not @is_playing
pub live outcome = if @has_ended { @ride?.run.outcome } else { none }

// The run whose verdict is showing. That's the last one that finished, unless the cars are moving.
pub live verdict: Attempt? = if @is_playing { none } else { @finished }

pub fn start(take attempt: Attempt) {
  @ride = attempt
  @clock = 0.0
  @is_playing = true
}

pub fn finish() {
  // Whose plan this is goes by what's saved now, even if this tab hasn't heard of it.
  saved.catch_up()
  if not @is_playing { return }
  attempt = @ride else return
  @clock = attempt.run.last().seconds
  @is_playing = false
  @finished = attempt
  @was_counted = workshop.count_run(attempt)
  speaker.play_quickly(tunes.flourish(attempt.run.outcome))
}

// Sends the cars back to their stations. A run that's cut short counts for nothing.
pub fn rewind() {
  @ride = none
  @is_playing = false
}

pub fn forget() {
  rewind()
  @finished = none
}

task play {
  run while @is_playing

  var last_frame = await Window.next_frame()
  loop {
    now = await Window.next_frame()

    // A hidden tab gets no frames, so a long gap counts as a short one.
    advance(min(now - last_frame, 250.0) / 1000.0)
    last_frame = now
  }
}

fn advance(real_seconds: F64) {
  duration = @ride.map(it => it.run.last().seconds) else return
  from = workshop.frame.rig.piano_at
  @clock += real_seconds * max(usual_rate, duration / longest_showing_seconds)
  to = workshop.frame.rig.piano_at
  for pitch in tunes.struck_between(workshop.chosen, from, to) { speaker.strike(pitch) }
  if @clock >= duration { finish() }
}
