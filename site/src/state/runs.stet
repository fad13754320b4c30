// The runs that have been finished on this visit, newest first.
import ../rules/attempt { Attempt }
import ../rules/mountain { Mountain }

const most_kept = 12

pub data Logged { number: Int, tried: Attempt }

var by_mountain = Map<Mountain, List<Logged>>()

pub fn made_on(on: Mountain) -> List<Logged> { @by_mountain.get(on) else [] }

pub fn add(tried: Attempt) {
  var logged = made_on(tried.on)
  logged.insert(0, Logged { number: (logged.first()?.number else 0) + 1, tried })
  logged.truncate(most_kept)
  @by_mountain[tried.on] = logged
}
