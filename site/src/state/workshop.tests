import random
import test_tabs { css, open_tab }
import ../helpers { enter, open_mountain, post_height }
import ../rules/plan_code

with test_tabs

test "Undo never brings one mountain's plan to another" {
  tab = open_tab("/")
  tab.press_in(css("[aria-label='Post 4']"), "up")
  open_mountain(tab, "Mirror Lake")
  tab.press("ctrl+z")
  expect post_height(tab, 4) == "8.8 m"
}

test "Redo waits on its own mountain, until the next change there" {
  tab = open_tab("/")
  for liters in ["300", "400"] { enter(tab, "Liters in the tank", liters) }
  tab.click("Undo")
  open_mountain(tab, "Mirror Lake")
  expect tab.is_disabled("Undo") and tab.is_disabled("Redo")
  open_mountain(tab, "Cowbell Meadow")
  expect tab.is_enabled("Redo")
  tab.click("One liter more")
  expect tab.is_disabled("Redo")
  for liters in ["300", "200"] {
    tab.click("Undo")
    expect tab.value("Liters in the tank") == liters
  }
}

test "Undo keeps just the last 1,000 steps" {
  set_time_limit(300s)
  tab = open_tab("/")
  open_mountain(tab, "The Whaleback")
  for _ in 0..1001 { tab.click("One liter more") }
  expect tab.value("Liters in the tank") == "1341"
  for _ in 0..1000 { tab.click("Undo") }
  expect tab.is_disabled("Undo") and tab.value("Liters in the tank") == "341"
}

type Move = fill | start_over | follow_link | change_mountain | reload | undo_all

// Plans are told apart by their liters. `own` is what the player last chose on each of the first
// two mountains, and `at_load` is what that was when the page was loaded.
test "only the player's own changes replace a plan, and all of a visit's can be undone" {
  set_time_limit(120s)
  var rng = random.new(each(1, 2, 3, 4)), at = 0, own = [200, 280], at_load = [200, 280]
  tab = open_tab("/")
  for turn in 0..24 {
    on = Mountain.all[at]
    match Move.all[rng.below(Move.all.size)] {
      :fill => {
        tab.type("Fill the tank", "{turn}")
        own[at] = turn
      }
      :start_over => if tab.is_enabled("Start over") {
        tab.click("Start over")
        own[at] = on.site().order.piano_kg
      }
      :follow_link => {
        tab.visit("/?plan={plan_code.write(on, Plan { ..Plan.first(on.site()), liters: 444 })}")
        at_load = own
        expect tab.value("Fill the tank") == "444"
      }
      :change_mountain => {
        at = 1 - at
        open_mountain(tab, Mountain.all[at].site().title)
      }
      :reload => {
        tab.reload()
        at_load = own
        expect tab.value("Fill the tank") == "{own[at]}"
      }
      :undo_all => {
        while tab.is_enabled("Undo") { tab.click("Undo") }
        own[at] = at_load[at]
        expect tab.value("Fill the tank") == "{own[at]}"
      }
    }
  }
}
