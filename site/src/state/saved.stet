// What the browser keeps between visits. Plans and bests are filed under their mountain's name.
import json { Json }
import storage
import ../rules/attempt { Attempt }
import ../rules/mountain { Mountain }
import ../rules/plan { Plan }
import ../rules/record { Best }
import ./workshop

live last_opened = storage.slot<Text>("mountain", "")

// These are the player's own, and never a friend's. Browsers already have them under "drafts".
live own_plans = storage.slot(
  "drafts",
  Map<Text, Plan>(),
  from_text: read_record<Plan>,
  on.outside_change: workshop.follow_saved(),
)

live bests = storage.slot("bests", Map<Text, Best>(), from_text: read_record<Best>)

// Reading it by `decode_saved` is what has Stet check later changes to the saved types.
fn read_record<T: Json + Owned>(text: Str) -> Map<Text, T>? {
  json.decode_saved<Map<Text, T>>(text) catch _ { return readable_entries<T>(text) }
}

// A damaged entry costs the other mountains nothing.
fn readable_entries<T: Json + Owned>(text: Str) -> Map<Text, T>? {
  var readable = Map<Text, T>()
  for name, entry in try json.try_decode<Map<Text, json.RawJson>>(text) {
    if json.try_decode<T>(entry.text()) is some(value) { readable[name] = value }
  }

  readable
}

// Each saved best is run again only when the record changes, and not whenever it's drawn.
live replayed = Mountain.all.map(on => record.best_on(@bests.value, on))

pub fn last_mountain() -> Mountain { Mountain.from_name(@last_opened.value) else :meadow }

pub fn keep_mountain(opened: Mountain) { @last_opened.set(opened.name) }

// What's saved may have been written by hand, so a plan that doesn't fit its site is passed over.
pub fn own_plan(on: Mountain) -> Plan {
  if @own_plans.value.get(on.name) is some(found) and found.fits(on.site()) { return found }
  Plan.first(on.site())
}

// Takes in a save of another tab's that this one hasn't yet heard of.
pub fn catch_up() { @own_plans.read_again() }

pub fn keep_own_plan(on: Mountain, plan: Plan) { @own_plans.change(it => it[on.name] = copy plan) }

pub fn best(on: Mountain) -> Best? { @replayed[Int(on)] }

pub fn keep_if_best(tried: Attempt) {
  // A run goes on record only if its plan is the player's own saved plan for that mountain.
  proved require tried.plan == own_plan(tried.on)

  @bests.change(it => record.keep_best(edit it, tried))
}
