import random
import test_tabs { BrowserTab, css, open_tab }
import ../helpers {
  enter, friends_link, open_mountain, post_height, run_to_end, run_with, stars_on_record, verdict,
}

with test_tabs

test "a friend opens the very plan that was copied" {
  tab = open_tab("/")
  open_mountain(tab, "Mirror Lake")
  tab.click("Add a trip")
  tab.click("Copy a link to this railway")
  query = tab.copied()?.cut('?').1 else panic("no link was copied")
  expect query == "plan=lake_12_28_52_88_144_218_302_280_50_70"

  friend = open_tab("/?{query}", browser: "friend")
  expect friend.texts(css(".brief h2")) == ["Mirror Lake"]
  expect friend.value("Liters for trip 1") == "70"
}

test "a shared plan can be run and undone, and a reload doesn't bring it back" {
  tab = open_tab("/")
  enter(tab, "Liters in the tank", "123")
  tab.visit(friends_link)
  tab.click("Release the brake")
  tab.click("Skip to the end")
  expect tab.texts(css(".goals .met b")) == ["274 L", "25.8 s", "684 fr"]
  tab.click("Undo")
  tab.reload()
  expect tab.value("Liters in the tank") == "123"
}

test "a damaged link says so, and leaves the plan alone" {
  tab = open_tab("/?plan=meadow_13_75")
  expect tab.is_visible("That link doesn't hold a railway that can be built.")
  expect tab.is_disabled("Start over")
}

test "looking at a friend's railway doesn't cost the player their own" {
  tab = open_tab("/")
  enter(tab, "Liters in the tank", "123")
  tab.visit(friends_link)
  tab.reload()
  expect tab.value("Liters in the tank") == "123"
}

test "Undo still brings back the player's own railway after a look at another mountain" {
  tab = open_tab("/")
  enter(tab, "Liters in the tank", "123")
  tab.visit(friends_link)
  tab.click("One liter more")
  for title in ["Mirror Lake", "Cowbell Meadow"] { open_mountain(tab, title) }
  for _ in 0..2 { tab.press("ctrl+z") }
  expect tab.value("Liters in the tank") == "123"
}

test "a friend's railway stays in its tab while the player works on their own in another" {
  own = open_tab("/")
  shared = open_tab(friends_link)
  own.click("One liter more")
  expect own.value("Liters in the tank") == "201" and shared.value("Liters in the tank") == "274"
  shared.click("Undo")
  expect shared.value("Liters in the tank") == "201"
}

test "a change to a friend's railway is saved, and undoing it saves the player's own again" {
  (key, kept) = each(("tab", "275"), ("ctrl+z", "200"))
  tab = open_tab(friends_link)
  tab.click("One liter more")
  tab.press(key)
  tab.reload()
  expect tab.value("Liters in the tank") == kept
}

fn is_said_to_be_shared(tab: BrowserTab) -> Bool {
  tab.has_text(css(".verdict"), "A shared railway, so this run isn't counted.")
}

test "running a friend's railway leaves the player's best plan" {
  set_time_limit(120s)
  tab = open_tab("/")
  for post in 1..=7 {
    tab.press_in(css("[aria-label='Post {post}']"), "shift+down")
  }

  run_with(tab, 300)
  expect verdict(tab) == ["Delivered at 2.88 m/s"] and stars_on_record(tab) == 3

  tab.visit(friends_link)
  run_to_end(tab)
  expect verdict(tab) == ["Delivered at 1.37 m/s"]
  expect tab.texts(css(".goals .met b")) == ["274 L", "25.8 s", "684 fr"]
  tab.reload()
  for button in ["Start over", "Go back to my best plan"] { tab.click(button) }
  expect tab.value("Liters in the tank") == "300" and post_height(tab, 1) == "2.7 m"
}

test "a friend's railway earns nothing until it has been changed and run again" {
  tab = open_tab(friends_link)
  run_to_end(tab)
  expect tab.count(css(".logbook tbody tr"), showing: "Delivered at 1.37 m/s") == 1
  expect stars_on_record(tab) is none and is_said_to_be_shared(tab)
  tab.click("One liter more")
  expect stars_on_record(tab) is none and is_said_to_be_shared(tab)

  run_to_end(tab)
  expect verdict(tab) == ["Delivered at 1.46 m/s"] and not is_said_to_be_shared(tab)
  expect stars_on_record(tab) == 3
  tab.reload()
  expect stars_on_record(tab) == 3
}

test "a link to the player's own plan counts" {
  tab = open_tab("/")
  enter(tab, "Liters in the tank", "300")
  tab.visit("/?plan=meadow_37_75_113_150_188_225_262_300")
  run_to_end(tab)
  expect stars_on_record(tab) == 2 and not is_said_to_be_shared(tab)
  expect tab.texts(css(".goals .met span")) == ["Load at most 320 L", "Spend at most 800 fr"]
}

fn stored_bests(tab: BrowserTab) -> Text { tab.stored(:local, "bests") else `{}` }

type Move = fill | follow_link | undo | restore | fill_in_other_tab

// All of these loads earn two stars on the meadow's first track, so each run that counts replaces
// the best. There are few of them, so that a link is often the player's own plan.
test "a run counts exactly when its plan is the saved one, however it became so" {
  set_time_limit(120s)
  var rng = random.new(each(1, 2, 3))
  (tab, other) = (open_tab("/"), open_tab("/"))
  tab.click("Turn the sound off")
  for _ in 0..12 {
    liters = 300 + rng.below(3)
    match Move.all[rng.below(Move.all.size)] {
      :fill => tab.type("Fill the tank", "{liters}")
      :follow_link => tab.visit("/?plan=meadow_37_75_113_150_188_225_262_{liters}")
      :undo => tab.press("ctrl+z")
      :restore => if tab.is_visible("Restore run 1") { tab.click("Restore run 1") }
      :fill_in_other_tab => other.type("Fill the tank", "{liters}")
    }

    // The other tab follows no link, so it shows the player's own plan.
    (shown, own) = (tab.value("Fill the tank"), other.value("Fill the tank"))
    before = stored_bests(tab)
    run_to_end(tab)
    is_delivered = shown != "200"
    expect is_said_to_be_shared(tab) == (is_delivered and shown != own)
    expect other.value("Fill the tank") == own
    if is_delivered and shown == own {
      expect stars_on_record(other) == 2 and other.is_disabled("Go back to my best plan")
    } else {
      expect stored_bests(tab) == before
    }
  }
}
