// The best delivery that's been made on each mountain.
import json { Json }
import ./attempt { Attempt }
import ./plan { Plan }

pub data Best { plan: Plan, stars: Size }
pub Best is Json

// Of two deliveries with as many stars, the later is kept.
pub fn keep_best(edit bests: Map<Text, Best>, mountain: Str, tried: Attempt) {
  claim if tried.run.outcome == :delivered {
    bests.get(mountain) is some(best) and best.stars >= tried.stars.size
  } else {
    identical(bests, old bests)
  }

  // No run ever takes away a delivery or a star.
  claim every name, before in old bests {
    bests.get(name) is some(now) and now.stars >= before.stars
  }

  if tried.run.outcome != :delivered { return }
  if bests.get(mountain) is some(best) and best.stars > tried.stars.size { return }
  bests[mountain] = Best { plan: tried.plan, stars: tried.stars.size }
}
