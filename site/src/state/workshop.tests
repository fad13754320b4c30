import json
import random
import test_tabs { BrowserTab, css, open_tab, wait }
import ../helpers { enter, open_mountain, plan_json, post_height, save_unheard, verdict }
import ../rules/plan_code

with test_tabs

test "a change in one tab doesn't wipe out the track that was shaped in another" {
  (first, second) = (open_tab("/"), open_tab("/"))
  first.press_in(css("[aria-label='Post 4']"), "shift+up")
  second.click("One liter more")
  first.reload()
  expect post_height(first, 4) == "16.0 m" and first.value("Liters in the tank") == "201"
}

test "Undo never takes back another tab's work, and outlasts its work on other mountains" {
  (first, second) = (open_tab("/"), open_tab("/"))
  enter(first, "Liters in the tank", "123")
  enter(second, "Liters in the tank", "321")
  expect first.value("Liters in the tank") == "321" and first.is_disabled("Undo")
  open_mountain(first, "Mirror Lake")
  first.click("One liter more")
  second.click("Undo")
  expect second.value("Liters in the tank") == "123"
}

test "a change in another tab calls off a run of the old plan" {
  (first, second) = (open_tab("/"), open_tab("/"))
  first.click("Turn the sound off")
  enter(first, "Liters in the tank", "310")
  first.click("Release the brake")
  expect first.is_visible("Skip to the end")
  second.click("One liter more")
  wait(20s)
  expect verdict(first) == [] and first.value("Liters in the tank") == "311"
}

type Move = fill | start_over | follow_link | change_mountain | reload | undo_all

// Plans are told apart by their liters. `own` is what the player last chose on each of the first
// two mountains, and `at_load` is what that was when the page was loaded.
test "only the player's own changes replace a plan, and all of a visit's can be undone" {
  set_time_limit(120s)
  var rng = random.new(each(1, 2, 3, 4)), at = 0, own = [200, 280], at_load = [200, 280]
  tab = open_tab("/")
  for turn in 0..24 {
    on = Mountain.all[at]
    match Move.all[rng.below(Move.all.size)] {
      :fill => {
        tab.type("Fill the tank", "{turn}")
        own[at] = turn
      }
      :start_over => if tab.is_enabled("Start over") {
        tab.click("Start over")
        own[at] = on.site().order.piano_kg
      }
      :follow_link => {
        tab.visit("/?plan={plan_code.write(on, Plan { ..Plan.first(on.site()), liters: 444 })}")
        at_load = own
        expect tab.value("Fill the tank") == "444"
      }
      :change_mountain => {
        at = 1 - at
        open_mountain(tab, Mountain.all[at].site().title)
      }
      :reload => {
        tab.reload()
        at_load = own
        expect tab.value("Fill the tank") == "{own[at]}"
      }
      :undo_all => {
        while tab.is_enabled("Undo") { tab.click("Undo") }
        own[at] = at_load[at]
        expect tab.value("Fill the tank") == "{own[at]}"
      }
    }
  }
}

// The plan as its controls show it, on a mountain that has one trip.
fn settings(tab: BrowserTab) -> (Text?, List<Text>) {
  sliders = ["Fill the tank", "Place of trip 1", "Size of trip 1"]
  (post_height(tab, 2), sliders.map(it => tab.value(it)))
}

// The same, as the browser has saved it.
fn saved_settings(tab: BrowserTab) -> (Text?, List<Text>) {
  stored = tab.stored(:local, "drafts") else panic("no plan has been saved")
  plan = json.decode<Map<Text, Plan>>(stored).get("meadow") else panic("the meadow isn't saved")
  height = "{(F64(plan.heights[1]) / 10.0).to_fixed(1)} m"
  (height, ["{plan.liters}", "{plan.trips[0].place}", "{plan.trips[0].liters}"])
}

const draggables: List<Text> = [
  "[aria-label='Post 2'] .knob",
  ".trip .knob",
  "[aria-label='Fill the tank']",
  "[aria-label='Place of trip 1']",
  "[aria-label='Size of trip 1']",
]

fn middle_on_page(tab: BrowserTab, selector: Str) -> (F64, F64) {
  (box, page) = (tab.bounding_box(css(selector)), tab.bounding_box(css(".page")))
  (box.x + box.width / 2.0 - page.x, box.y + box.height / 2.0 - page.y)
}

// Touches the middle of something, and moves up and to the right without letting go.
fn begin_touch(tab: BrowserTab, selector: Str) {
  (x, y) = middle_on_page(tab, selector)
  tab.finger_down(css(".page"), x, y)
  tab.finger_move(css(".page"), x + 20.0, y)
  tab.finger_move(css(".page"), x + 40.0, y - 5.0)
}

type Ending = let_go | interrupted | escaped

test "every drag is saved if it's let go, and taken back if it's called off" {
  set_time_limit(120s)
  tab = open_tab("/")
  tab.click("Add a trip")
  before = settings(tab)
  begin_touch(tab, each(draggables))
  during = settings(tab)
  expect during != before

  ending = each(Ending.all)
  if ending == :escaped { tab.press("escape") }
  if ending == :interrupted { tab.cancel_touch() } else { tab.finger_up() }
  expected = if ending == :let_go { during } else { before }
  expect settings(tab) == expected
  tab.reload()
  expect settings(tab) == expected
}

// Drags something from its middle and back again, and presses a key at the far end.
fn drag_out_and_back(tab: BrowserTab, selector: Str, key: Str, is_finger: Bool) {
  (x, y) = middle_on_page(tab, selector)
  if is_finger {
    begin_touch(tab, selector)
    tab.press(key)
    tab.finger_move(css(".page"), x, y)
    tab.finger_up()
  } else {
    tab.point_at(css(".page"), x, y)
    tab.pointer_down()
    tab.point_at(css(".page"), x + 40.0, y - 5.0)
    tab.press(key)
    tab.point_at(css(".page"), x, y - 1.0)
    tab.pointer_up()
  }
}

test "once a drag is let go, the plan on show is the one that's saved, whatever key was pressed" {
  set_time_limit(120s)
  (selector, is_finger) = (each(draggables), each(false, true))
  tab = open_tab("/")
  tab.click("Add a trip")

  // The first drag brings a slider to its middle, so that the others end just where they begin.
  for key in ["shift", "r", "ctrl+shift+z", "ctrl+z", "escape", "right", "tab"] {
    drag_out_and_back(tab, selector, key, is_finger)
    expect saved_settings(tab) == settings(tab)
  }
}

test "of a typed number and a touch on any slider, the later wins and neither is lost" {
  set_time_limit(120s)
  pairs = [("Liters in the tank", "Fill the tank"), ("Liters for trip 1", "Size of trip 1")]
  (field, its_slider) = each(pairs)
  touched = each(pairs).1
  tab = open_tab("/")
  tab.click("Add a trip")
  tab.type(field, "123")
  begin_touch(tab, "[aria-label='{touched}']")
  tab.finger_up()
  slid_to = tab.value(touched)
  tab.tap("Stuck? Ask the foreman")
  expect tab.value(touched) == slid_to and slid_to != "123"
  expected = if touched == its_slider { slid_to } else { "123" }
  expect tab.value(field) == expected and tab.value(its_slider) == expected
}

test "a tab that missed another's save takes it up at its own next change" {
  tab = open_tab("/")
  save_unheard(tab, "lake", plan_json(123, heights: "12,28,52,88,144,218,302"))
  tab.click("One liter more")
  expect tab.value("Liters in the tank") == "201" and tab.is_enabled("Undo")
  open_mountain(tab, "Mirror Lake")
  expect tab.value("Liters in the tank") == "123"
}

test "a run doesn't count if its plan was saved over, though its tab missed that" {
  tab = open_tab("/")
  tab.click("Turn the sound off")
  enter(tab, "Liters in the tank", "310")
  tab.click("Release the brake")
  save_unheard(tab, "meadow", plan_json(123))
  tab.click("Skip to the end")
  expect verdict(tab) == [] and tab.count(css(".tick")) == 0
  expect tab.value("Liters in the tank") == "123"
}

test "changes add up, and can be undone, while nothing can be saved" {
  tab = open_tab("/")
  tab.set_storage_full(true)
  for button in ["One liter more", "One liter more", "One liter more", "Undo"] { tab.click(button) }
  for title in ["Mirror Lake", "Cowbell Meadow"] { open_mountain(tab, title) }
  expect tab.value("Liters in the tank") == "202"
}
