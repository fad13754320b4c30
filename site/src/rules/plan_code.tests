import ./plan { Change }

test "any plan that can be built is read back as it was" (on: Mountain, changes: List<Change>) {
  var built = Plan.first(on.site())
  for change in changes { built.apply(change, on.site()) }
  expect read(write(on, built)) == some((on, built))
}

test "a code that's cut short, or that asks too much of its site, is refused" {
  posts = "lake_5_10_35_82_141_219_287"
  expect read("{posts}_700_72_496") is not none
  expect read(each("", "lake", "everest_5_10_35_82_141_219_287_700", posts)) is none
  expect read(posts + each("_701", "_500_72", "_500_100_1", "_500_1_1_2_2", "_x")) is none
}
