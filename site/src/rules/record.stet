// The best delivery that's been made on each mountain, filed under that mountain's name.
import json { Json }
import ./attempt { Attempt }
import ./mountain { Mountain }
import ./plan { Plan }

// The stars are saved because earlier versions of the page read them. This one works them out.
pub data Best { plan: Plan, stars: Size }
pub Best is Json

// What's saved may have been written by hand, so its plan is run again to see what it's worth.
pub fn best_on(bests: Map<Text, Best>, on: Mountain) -> Best? {
  claim result == (if bests.get(on.name) is some(saved) { replay(saved.plan, on) } else { none })

  replay((try bests.get(on.name)).plan, on)
}

fn replay(plan: Plan, on: Mountain) -> Best? {
  // A plan counts exactly when it can be built and delivers, and then for the stars that it earns.
  claim (result is not none)
    == (plan.fits(on.site()) and Attempt(plan, on).run.outcome == :delivered)
  claim if result is some(best) {
    best.plan == plan and best.stars == Attempt(plan, on).stars.size and best.stars <= 3
  }

  if not plan.fits(on.site()) { return none }
  tried = Attempt(plan, on)
  if tried.run.outcome != :delivered { return none }
  Best { plan, stars: tried.stars.size }
}

pub fn keep_best(edit bests: Map<Text, Best>, tried: Attempt) {
  // A delivery is saved with its own plan and stars, and reads back the same without a panic,
  // unless one with more stars is on record.
  spec is_outdone = best_on(old bests, tried.on) is some(best) and best.stars > tried.stars.size
  spec earned = Best { plan: tried.plan, stars: tried.stars.size }
  claim if tried.run.outcome == :delivered and not is_outdone {
    bests.get(tried.on.name) == earned and best_on(bests, tried.on) == earned
  } else {
    identical(bests, old bests)
  }

  // Nothing is added, changed or removed under any other name.
  claim every name: Text {
    name == tried.on.name or bests.get(name) == (old bests).get(name)
  }

  // No run ever takes away a delivery or a star.
  claim every on: Mountain {
    if best_on(old bests, on) is some(before) {
      best_on(bests, on) is some(now) and now.stars >= before.stars
    }
  }

  if tried.run.outcome != :delivered { return }
  if best_on(bests, tried.on) is some(best) and best.stars > tried.stars.size { return }
  bests[tried.on.name] = Best { plan: tried.plan, stars: tried.stars.size }
}
