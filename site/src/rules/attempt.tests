import ./mountain { Goals, Mountain }
import ./plan { solution }

// The meadow's solution takes 274 liters, 25.8 seconds and 684 francs.
fn stars_for(liters: Int, seconds: Int, francs: Int) -> List<Goal> {
  site = Site { ..Mountain.meadow.site(), goals: Goals { liters, seconds, francs } }
  stars_earned(solution(:meadow), site, solution(:meadow).run(site))
}

test "each goal is met at its limit, and missed just past it" {
  expect stars_for(274, 26, 684) == [:water, :time, :cost]
  expect stars_for(273, 26, 684) == [:time, :cost]
  expect stars_for(274, 25, 684) == [:water, :cost]
  expect stars_for(274, 26, 683) == [:water, :time]
}

expect tenths(30.0) == 300 and tenths(30.01) == 301

test "each mountain's solution is awarded all three stars" {
  on = each(Mountain.all)
  expect Attempt(solution(on), on).stars == [:water, :time, :cost]
}
