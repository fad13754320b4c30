import test_tabs { css, open_blank_tab, open_tab }
import ../helpers {
  enter, open_mountain, plan_json, post_height, record_json, run_with, stars_shown,
}
import ../rules/plan { solution }

with test_tabs

test "each mountain keeps its own plan, through a reload" {
  tab = open_tab("/")
  enter(tab, "Liters in the tank", "123")
  open_mountain(tab, "Mirror Lake")
  for _ in 0..2 { tab.press_in(css("[aria-label='Post 4']"), "shift+up") }
  tab.click("Undo")
  tab.reload()
  expect post_height(tab, 4) == "9.8 m" and tab.value("Liters in the tank") == "280"
  open_mountain(tab, "Cowbell Meadow")
  expect post_height(tab, 4) == "15.0 m" and tab.value("Liters in the tank") == "123"
}

test "a saved plan that's damaged, or too big for its tank, is passed over" {
  tab = open_blank_tab()
  too_big = record_json("meadow", plan_json(501))
  tab.store(:local, "drafts", each("[oops", too_big))
  tab.visit("/")
  expect tab.value("Liters in the tank") == "200"
  tab.store(:local, "drafts", record_json("meadow", plan_json(500)))
  tab.reload()
  expect tab.value("Liters in the tank") == "500"
}

test "one unreadable entry doesn't cost the other mountains their plans and stars" {
  tab = open_blank_tab()
  plan = plan_json(310)
  deliveries = `{"meadow":{"plan":P,"stars":2},"gorge":{"plan":P,"stars":-1}}`
  tab.store(:local, "bests", deliveries.replace("P", plan))
  tab.store(:local, "drafts", `{"meadow":P,"gorge":{"liters":1}}`.replace("P", plan))
  tab.store(:local, "muted", "true")
  tab.visit("/")
  expect stars_shown(tab) == 2

  open_mountain(tab, "Mirror Lake")
  run_with(tab, 350)
  tab.reload()
  open_mountain(tab, "Cowbell Meadow")
  expect stars_shown(tab) == 4 and tab.value("Liters in the tank") == "310"
}

type Entry = sound | missing | out_of_range | wrong_length | replaced(json.Sample)

// Writes the record as the page does, with each mountain's entry in the state that's asked for.
fn write_record(entries: [Entry], sound_text: fn(Mountain) -> Text) -> Text {
  var members = List<Text>()
  for i, on in Mountain.all {
    text = match entries[i] {
      :sound => sound_text(on)
      :missing => continue
      :out_of_range => sound_text(on).replace(`"liters":`, `"liters":-`)
      :wrong_length => sound_text(on).replace(`"heights":[`, `"heights":[0,`)
      :replaced(sample) => sample.tree().json()
    }

    members.push("{json.quote(on.name)}:{text}")
  }

  "\{" + members.join(",") + "}"
}

test "a mountain's plan and best depend on its own entries alone" (entries: [Entry; 6]) {
  plans = read_record<Plan>(write_record(entries, on => json.encode(solution(on))))
  deliveries = read_record<Best>(write_record(entries, on => json.encode(solved(on))))
  for i, on in Mountain.all {
    expect plans?.get(on.name) == (if entries[i] is :sound { solution(on) } else { none })
    expect deliveries?.get(on.name) == (if entries[i] is :sound { solved(on) } else { none })
  }
}

fn solved(on: Mountain) -> Best { Best { plan: solution(on), stars: 3 } }

test "changes add up, and can be undone, while nothing can be saved" {
  tab = open_tab("/")
  tab.set_storage_full(true)
  for button in ["One liter more", "One liter more", "One liter more", "Undo"] { tab.click(button) }
  for title in ["Mirror Lake", "Cowbell Meadow"] { open_mountain(tab, title) }
  expect tab.value("Liters in the tank") == "202"
}

test "the game can still be played when nothing can be saved" {
  tab = open_tab("/")
  tab.set_storage_full(true)
  run_with(tab, 310)
  expect tab.is_visible("Delivered at 3.28 m/s") and stars_shown(tab) == 2
}
