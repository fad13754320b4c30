import ./helpers { generated_plan, linked, single_changes }
import ./mountain { Mountain }
import ./survey

fn proposed(code: Str) -> (Control, Int)? {
  (on, plan) = linked(code)
  survey.make(plan, on).proposal.map(it => (it.control, it.setting))
}

test "a tie goes to the earlier control, then the nearer setting, and then the lower" {
  set_time_limit(120s)

  // A new trip could deliver too.
  expect proposed("meadow_37_75_113_150_188_225_262_400") == (Control.load, 316)

  // Post 1 delivers at 2.0 m and at 5.6 m, and Post 3 would need only one notch.
  expect proposed("gorge_38_80_130_140_230_260_300_440") == (Control.post(0), 20)
  expect proposed("gorge_39_80_130_140_230_260_300_440") == (Control.post(0), 56)
}

test "nothing is proposed after a delivery, or where no single change helps" {
  set_time_limit(120s)
  expect proposed("meadow_37_75_113_150_188_225_262_300") is none
  expect proposed("staircase_78_98_196_218_306_326_388_550") is none
}

// The lower, the better.
fn rank(plan: Plan, site: Site) -> Int {
  last = plan.run(site).last()
  if last.rig.piano_at < 500 { return 2_000_000 - last.rig.piano_at }
  if last.speed >= site.order.speed_limit { 1_000_000 + last.speed } else { 0 }
}

test "the proposal is the first of all single changes, when they're sorted by the foreman's rules" {
  set_time_limit(180s)
  on = each(Mountain.all)
  (site, plan) = (on.site(), generated_plan(on, u32(each(0..5) + 10 * Int(on))))
  changes = single_changes(plan, on)
  controls = Set.of(changes.map(it => it.control)).keys()
  ranked = changes.map(it => {
    (
      rank(it.plan, site),
      controls.find(it.control) else never,
      (it.setting - it.present).abs(),
      it.setting,
    )
  })

  first = ranked.find(ranked.min() else never) else never
  offered = survey.make(plan, on).proposal
  if ranked[first].0 >= rank(plan, site) {
    expect offered is none
  } else {
    expect offered.map(it => it.applied_to(plan, site)) == changes[first].plan
    expect offered?.ending == Ending(changes[first].plan.run(site))
  }
}
