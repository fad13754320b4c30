// A plan as a short text that can go in a link. That's the mountain's name, the posts' heights, the
// liters loaded, and then each trip's place and liters, all joined by underscores.
import ./mountain { Height, Mountain, post_count }
import ./plan { Plan }
import ./rig { Liters, Place, Trip }

pub fn write(on: Mountain, plan: Plan) -> Text {
  var code = "{on.name}"
  for height in plan.heights { code.add("_{height}") }
  code.add("_{plan.liters}")
  for trip in plan.trips { code.add("_{trip.place}_{trip.liters}") }
  code
}

pub fn read(code: Str) -> (Mountain, Plan)? {
  // A link can't smuggle in a plan that the player couldn't have built.
  claim if result is some((on, plan)) { plan.fits(on.site()) }

  (name, rest) = code.cut('_')
  on = try Mountain.from_name(name)
  var numbers = List<Int>()
  for part in (try rest).split('_') { numbers.push(try part.to_int()) }
  plan = try from_numbers(numbers)
  if plan.fits(on.site()) { (on, plan) } else { none }
}

fn from_numbers(numbers: [Int]) -> Plan? {
  liters = try Liters.of(try numbers.get(post_count))
  var plan = Plan { heights: [0; post_count], liters, trips: [] }
  for i in 0..post_count { plan.heights[i] = try Height.of(numbers[i]) }
  for pair in numbers[post_count + 1..].chunks(2) {
    plan.trips.push(Trip { place: try Place.of(pair[0]), liters: try Liters.of(try pair.get(1)) })
  }

  plan
}
