import ./helpers { generated_plan, linked, single_changes }
import ./mountain { Mountain }
import ./survey

fn proposed(code: Str) -> (Control, Int)? {
  (on, plan) = linked(code)
  survey.make(plan, on).proposal.map(it => (it.control, it.setting))
}

test "a tie goes to the earlier control, then the nearer setting, and then the lower" {
  set_time_limit(120s)

  // A new trip could deliver too.
  expect proposed("meadow_37_75_113_150_188_225_262_400") == (Control.load, 310)

  // Post 1 delivers at 2.0 m and at 5.6 m, and Post 3 would need only one notch.
  expect proposed("gorge_38_80_130_140_230_260_300_440") == (Control.post(0), 20)
  expect proposed("gorge_39_80_130_140_230_260_300_440") == (Control.post(0), 56)
}

test "liters that deliver go on to the next multiple of 10, away from the present setting" {
  set_time_limit(120s)
  (code, control, setting) = each(
    ("meadow_37_75_113_150_188_225_262_275", Control.load, 280),
    ("meadow_37_75_113_150_188_225_262_317", Control.load, 310),
    ("meadow_31_67_104_157_149_181_218_500_26_345", Control.trip_liters(0), 290),
    ("meadow_27_83_88_152_143_229_221_482_56_49", Control.trip_liters(0), 330),
    ("knuckle_32_130_168_186_234_190_335_763", Control.new_trip, 480),
    // This one is round already.
    ("gorge_54_98_138_180_226_272_319_900", Control.new_trip, 790),
  )
  expect proposed(code) == (control, setting)
}

test "liters stay exact if they still crash, or if the next multiple of 10 wouldn't deliver" {
  set_time_limit(120s)
  (code, liters) = each(
    ("knuckle_32_130_168_186_234_190_335_420", 763),
    // Here 710 L stalls and 720 L crashes.
    ("whaleback_19_117_140_188_223_253_300_789_72_866_72_539", 715),
    ("whaleback_19_117_140_188_223_253_300_600_72_866_72_539", 714),
  )
  expect proposed(code) == (Control.load, liters)
}

test "a place isn't rounded, and liters aren't rounded past the tank's size" {
  (on, plan) = linked("meadow_37_75_113_150_188_225_262_300_50_0")
  (site, control, setting) = each(
    (on.site(), Control.trip_place(0), 53),
    (Site { ..on.site(), tank: 305 }, Control.load, 303),
  )
  exact = Proposal { control, setting, ending: Ending(control.set(plan, site, setting).run(site)) }
  expect exact.ending.outcome == :delivered and exact.rounded(plan, site) == exact
}

test "nothing is proposed after a delivery, or where no single change helps" {
  set_time_limit(120s)
  expect proposed("meadow_37_75_113_150_188_225_262_300") is none
  expect proposed("staircase_78_98_196_218_306_326_388_550") is none
}

// The lower, the better.
fn rank(plan: Plan, site: Site) -> Int {
  last = plan.run(site).last()
  if last.rig.piano_at < 500 { return 2_000_000 - last.rig.piano_at }
  if last.speed >= site.order.speed_limit { 1_000_000 + last.speed } else { 0 }
}

test "the proposal is the first of all single changes by the foreman's rules, in round liters" {
  set_time_limit(180s)
  on = each(Mountain.all)
  (site, plan) = (on.site(), generated_plan(on, u32(each(0..5) + 10 * Int(on))))
  changes = single_changes(plan, on)
  controls = Set.of(changes.map(it => it.control)).keys()
  ranked = changes.map(it => {
    (
      rank(it.plan, site),
      controls.find(it.control) else never,
      (it.setting - it.present).abs(),
      it.setting,
    )
  })

  first = ranked.find(ranked.min() else never) else never
  offered = survey.make(plan, on).proposal
  if ranked[first].0 >= rank(plan, site) {
    expect offered is none
  } else {
    var given = first
    if ranked[first].0 == 0 and changes[first].control is not (:post(_) | :trip_place(_)) {
      step = if changes[first].setting > changes[first].present { 1 } else { -1 }
      while changes[given].setting % 10 != 0 { given += step }
      if ranked[given].0 != 0 { given = first }
    }

    expect offered.map(it => it.applied_to(plan, site)) == changes[given].plan
    expect offered?.ending == Ending(changes[given].plan.run(site))
  }
}
