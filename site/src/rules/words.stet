// How figures are written, and what the foreman says after a run.
import ./attempt { Attempt, Goal }
import ./control { Control }
import ./mountain { Site }
import ./plan { Plan }
import ./proposal { Proposal }
import ./pulls
import ./rig
import ./run { Outcome }
import ./strip { Stretch, Strip }
import ./sweep { Ending }
import ./track { Track }

pub fn meters(distance: F64) -> Text { "{distance.to_fixed(1)} m" }

pub fn speed(centimeters: Int) -> Text {
  "{centimeters / 100}.{(centimeters % 100).zero_pad(2)} m/s"
}

pub fn time(seconds: F64) -> Text {
  tenths = attempt.tenths(seconds)
  "{tenths / 10}.{tenths % 10} s"
}

pub fn force(newtons: F64) -> Text { "{(newtons / 1000.0).to_fixed(2)} kN" }

// A setting's figure and its unit. They're apart, since a range gives its unit just once.
fn measure(control: Control, setting: Int, track: Track) -> (Text, Text) {
  match control {
    :load | :trip_liters(_) | :new_trip => ("{setting}", "L")
    :trip_place(_) => (track.meters(rig.step_of(setting)).to_fixed(1), "m")
    :post(_) => (mountain.meters(setting).to_fixed(1), "m")
  }
}

// A setting as its control shows it, and as the foreman says it.
pub fn setting_text(control: Control, setting: Int, track: Track) -> Text {
  (figure, unit) = measure(control, setting, track)
  "{figure} {unit}"
}

table setting_noun(control: Control) -> Str {
  :load                        => "load"
  :trip_liters(_) or :new_trip => "amount"
  :trip_place(_)               => "place"
  :post(_)                     => "height"
}

pub fn delivering_ranges(strip: Strip, track: Track) -> Text {
  var ranges = strip.delivering().map(it => range(strip.control, it, track))
  last = ranges.pop() else return "No {setting_noun(strip.control)} delivers."
  if ranges.is_empty() { "Delivers {last}." } else { "Delivers {ranges.join(", ")} and {last}." }
}

fn range(control: Control, stretch: Stretch, track: Track) -> Text {
  (from, unit) = measure(control, stretch.from, track)
  if stretch.from == stretch.to { return "at {from} {unit}" }

  // A dash would be hard to tell from a minus sign.
  joint = if stretch.from < 0 { " to " } else { "–" }
  "for {from}{joint}{measure(control, stretch.to, track).0} {unit}"
}

pub fn headline(tried: Attempt) -> Text {
  last = tried.run.last()
  match tried.run.outcome {
    :delivered => "Delivered at {speed(last.speed)}"
    :crashed => "Hit the buffers at {speed(last.speed)}"
    :stalled if last.rig.piano_at == 0 => "The cars never moved"
    :stalled => "Stalled after {meters(tried.meters_climbed())}"
  }
}

pub fn advice(tried: Attempt, site: Site) -> Text {
  match tried.run.outcome {
    :delivered => next_challenge(Goal.all.first_where(goal => not tried.stars.has(goal)))
    :crashed => "It must arrive below {speed(site.order.speed_limit)}."
    :stalled => stall_cause(tried, site)
  }
}

table next_challenge(missed: Goal?) -> Str {
  none         => "Not a scratch, and every goal met. The guests are on their feet."
  some(:water) => "Now try it with less water. Every liter dumped early does only part of its work."
  some(:time)  => "Now try it faster. A steep top and a flat bottom give a quick start and a soft stop."
  some(:cost)  => "Now try it cheaper. Stay near the ground, and remember that digging costs the most."
}

fn stall_cause(tried: Attempt, site: Site) -> Text {
  there = pulls.of(tried.run.last().rig, tried.track, site.order.piano_kg)
  compare_pulls(force(there.piano), force(there.water))
}

fn compare_pulls(piano: Str, tank: Str) -> Text {
  // A pull that's just below zero keeps its sign as it's rounded, but is the same figure as one
  // just above. Only the tank's can be that one, since it's never the stronger at a stall.
  are_both_zero = (piano, tank) == ("0.00 kN", "-0.00 kN")
  if piano == tank or are_both_zero {
    return "There the pulls are too evenly matched, at {piano} each."
  }

  "There the piano pulls {piano}, and the tank only {tank}."
}

// Without the survey, the foreman keeps his figures to himself.
pub fn remedy(tried: Attempt, offered: Proposal?, has_figures: Bool) -> Text {
  best = offered else return "No single change helps. See “Stuck? Ask the foreman”."
  is_upward = best.setting > best.control.setting_in(tried.plan)
  (change, outcome) = (direction(best.control, is_upward), promise(best.ending.outcome))
  if not has_figures { return "{change}. That {outcome}." }

  site = tried.on.site()
  changed = best.applied_to(tried.plan, site)
  track = changed.track(site)
  "{change}{figures(best, changed, track)}. That {outcome} {how_it_ends(best.ending, track)}."
}

fn direction(control: Control, is_upward: Bool) -> Text {
  amount = if is_upward { "more" } else { "less" }
  match control {
    :load => "Load {amount} water"
    :trip_liters(i) => "Dump {amount} at trip {i + 1}"
    :trip_place(i) => "Move trip {i + 1} {if is_upward { "later" } else { "earlier" }}"
    :new_trip => "Add a trip"
    :post(i) => "{if is_upward { "Raise" } else { "Lower" }} Post {i + 1}"
  }
}

fn figures(best: Proposal, changed: Plan, track: Track) -> Text {
  setting = setting_text(best.control, best.setting, track)
  match best.control {
    :load | :trip_liters(_) => ": {setting}"
    :trip_place(_) => ", to {setting}"
    :post(_) => " to {setting}"
    :new_trip => {
      place = Control.trip_place(changed.trips.size - 1)
      " of {setting} after {setting_text(place, place.setting_in(changed), track)}"
    }
  }
}

table promise(outcome: Outcome) -> Str {
  :delivered => "delivers"
  :crashed   => "helps, but still crashes"
  :stalled   => "helps, but still stalls"
}

fn how_it_ends(ending: Ending, track: Track) -> Text {
  if ending.outcome == :stalled { return "after {meters(track.meters(ending.steps))}" }
  "at {speed(ending.speed)}"
}
