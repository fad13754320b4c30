import ./helpers { generated_plan, linked, single_changes }
import ./rig
import ./run { Outcome }

fn stretches(code: Str, wanted: Control) -> List<(Int, Int, Outcome)> {
  (on, plan) = linked(code)
  found = make(plan, on).strip(wanted, plan, on) else panic("there's no such strip")
  found.stretches.map(it => (it.from, it.to, it.outcome))
}

test "a strip runs from limit to limit, and may deliver twice, or at one setting alone" {
  set_time_limit(120s)
  expect stretches("meadow_37_75_113_150_188_225_262_200", :load)
    == [(0, 275, :stalled), (276, 316, :delivered), (317, 500, :crashed)]
  expect stretches("gorge_38_80_130_140_230_260_300_440", :post(0))
    == [(10, 20, :delivered), (21, 55, :stalled), (56, 58, :delivered), (59, 110, :stalled)]
  stairs = "staircase_66_96_191_223_274_327_355_1152_60_318_60_654_61_342"
  expect stretches(stairs, :trip_place(1)).filter(it => it.2 == :delivered)
    == [(68, 68, :delivered)]
}

test "the strips say just what happens when each change is made and run" {
  set_time_limit(180s)
  on = each(Mountain.all)
  plan = generated_plan(on, u32(Int(on)))
  var said = List<(Control, Int, Outcome)>()
  for it in make(plan, on).strips {
    for stretch in it.stretches {
      for setting in stretch.from..=stretch.to { said.push((it.control, setting, stretch.outcome)) }
    }
  }

  expect said
    == single_changes(plan, on).map(it => (it.control, it.setting, it.plan.run(on.site()).outcome))
}

test "after a change only that control's strip is left, and none on another mountain" {
  plan = Plan { ..Plan.first(Mountain.meadow.site()), trips: [rig.Trip { place: 50, liters: 9 }] }
  surveyed = make(plan, :meadow)
  controls = control.all_of(plan, Mountain.meadow.site())
  for moved in controls {
    changed = moved.set(plan, Mountain.meadow.site(), 98)
    expect controls.filter(it => surveyed.strip(it, changed, :meadow) is not none) == [moved]
    expect surveyed.strip(moved, plan, :lake) is none
  }
}

expect stretches("gorge_54_98_138_180_226_272_319_900", :load)
  == [(0, 826, :stalled), (827, 1500, :crashed)]

test "the strip for a new trip isn't given once there's no room for one" {
  (_, before) = linked("meadow_37_75_113_150_188_225_262_400")
  (_, after) = linked("meadow_37_75_113_150_188_225_262_400_50_0")
  expect make(before, :meadow).strip(:new_trip, after, :meadow) is none
}
