import test_tabs { BrowserTab, css, open_blank_tab, open_tab, wait }
import ../helpers {
  enter, friends_link, open_mountain, plan_json, post_height, record_json, run_with,
  solved_stairs_link, take_over,
}
import ../rules/plan { solution }

with test_tabs

fn stars_shown(tab: BrowserTab) -> Int { tab.count(css("[role=tab] .star.earned")) }

test "each mountain keeps its own plan, through a reload" {
  tab = open_tab("/")
  enter(tab, "Liters in the tank", "123")
  open_mountain(tab, "Mirror Lake")
  for _ in 0..2 { tab.press_in(css("[aria-label='Post 4']"), "shift+up") }
  tab.click("Undo")
  tab.reload()
  expect post_height(tab, 4) == "9.8 m" and tab.value("Liters in the tank") == "280"
  open_mountain(tab, "Cowbell Meadow")
  expect post_height(tab, 4) == "15.0 m" and tab.value("Liters in the tank") == "123"
}

test "only a delivery is recorded, and a later crash doesn't undo it" {
  tab = open_tab("/")
  run_with(tab, 400)
  expect tab.count(css(".tick")) == 0
  run_with(tab, 310)
  run_with(tab, 400)
  tab.reload()
  expect tab.count(css(".tick")) == 1 and stars_shown(tab) == 2
  tab.click("Go back to my best plan")
  expect tab.value("Liters in the tank") == "310"
}

test "a run that's left partway earns nothing, on either mountain" {
  tab = open_tab("/")
  enter(tab, "Liters in the tank", "310")
  tab.click("Release the brake")
  wait(1s)
  open_mountain(tab, "Mirror Lake")
  wait(20s)
  expect stars_shown(tab) == 0
}

test "two tabs that play at once keep each other's stars" {
  set_time_limit(120s)
  (first, second) = (open_tab("/"), open_tab("/"))
  open_mountain(second, "Mirror Lake")
  for (tab, liters) in [(first, "310"), (second, "350")] {
    tab.set_frame_rate(5)
    enter(tab, "Liters in the tank", liters)
    tab.click("Release the brake")
  }

  wait(13s)
  expect stars_shown(first) == 4 and stars_shown(second) == 4
  expect first.value("Liters in the tank") == "310"
}

test "a saved plan that's damaged, or too big for its tank, is passed over" {
  tab = open_blank_tab()
  too_big = record_json("meadow", plan_json(501))
  tab.store(:local, "drafts", each("[oops", too_big))
  tab.visit("/")
  expect tab.value("Liters in the tank") == "200"
  tab.store(:local, "drafts", record_json("meadow", plan_json(500)))
  tab.reload()
  expect tab.value("Liters in the tank") == "500"
}

// Opens the page with a best that was written by hand, on Cowbell Meadow's first track. There,
// 200 L never moves the cars, 310 L earns two stars, 400 L crashes, and 501 L is too much to hold.
fn open_with_best(liters: Int, stars: Int) -> BrowserTab {
  tab = open_blank_tab()
  best = `{"plan":P,"stars":S}`.replace("P", plan_json(liters)).replace("S", "{stars}")
  tab.store(:local, "bests", record_json("meadow", best))

  // With no sound, these tests don't need a real browser.
  tab.store(:local, "muted", "true")
  tab.visit("/")
  tab
}

test "a saved best that doesn't deliver isn't shown, and doesn't keep out a real one" {
  tab = open_with_best(each(200, 400, 501), each(99, -1))
  expect tab.count(css(".tick")) == 0 and stars_shown(tab) == 0
  expect not tab.is_visible("Go back to my best plan")
  run_with(tab, 310)
  tab.reload()
  expect tab.count(css(".tick")) == 1 and stars_shown(tab) == 2
  expect tab.is_visible("Go back to my best plan")
}

test "a saved best has the stars that its plan earns, and can be beaten" {
  tab = open_with_best(310, each(0, 2, 3, 99))
  expect tab.name_of(css("[aria-selected=true] .stars")) == "2 of 3 stars"
  take_over(tab, friends_link)
  run_with(tab, 274)
  expect stars_shown(tab) == 3 and tab.is_disabled("Go back to my best plan")
}

test "the final tally counts only what the saved plans earn" {
  (liters, tally) = each(
    (200, "1 of 6 pianos delivered, for 3 stars"),
    (310, "2 of 6 pianos delivered, for 5 stars"),
  )
  tab = open_with_best(liters, 99)
  take_over(tab, solved_stairs_link)
  run_with(tab, 1152)
  expect tab.texts(css(".tally")) == [tally]
}

test "a delivery with fewer stars leaves the best plan, and one with as many replaces it" {
  tab = open_with_best(310, 2)
  run_with(tab, 311)
  expect tab.is_disabled("Go back to my best plan")
  take_over(tab, friends_link)
  run_with(tab, 274)
  tab.click("Start over")
  run_with(tab, 310)
  tab.click("Go back to my best plan")
  expect stars_shown(tab) == 3 and tab.value("Liters in the tank") == "274"
}

test "the game can still be played when nothing can be saved" {
  tab = open_tab("/")
  tab.set_storage_full(true)
  run_with(tab, 310)
  expect tab.is_visible("Delivered at 3.28 m/s") and stars_shown(tab) == 2
}

test "one unreadable entry doesn't cost the other mountains their plans and stars" {
  tab = open_blank_tab()
  plan = plan_json(310)
  deliveries = `{"meadow":{"plan":P,"stars":2},"gorge":{"plan":P,"stars":-1}}`
  tab.store(:local, "bests", deliveries.replace("P", plan))
  tab.store(:local, "drafts", `{"meadow":P,"gorge":{"liters":1}}`.replace("P", plan))
  tab.store(:local, "muted", "true")
  tab.visit("/")
  expect stars_shown(tab) == 2

  open_mountain(tab, "Mirror Lake")
  run_with(tab, 350)
  tab.reload()
  open_mountain(tab, "Cowbell Meadow")
  expect stars_shown(tab) == 4 and tab.value("Liters in the tank") == "310"
}

type Entry = sound | missing | out_of_range | wrong_length | replaced(json.Sample)

// Writes the record as the page does, with each mountain's entry in the state that's asked for.
fn write_record(entries: [Entry], sound_text: fn(Mountain) -> Text) -> Text {
  var members = List<Text>()
  for i, on in Mountain.all {
    text = match entries[i] {
      :sound => sound_text(on)
      :missing => continue
      :out_of_range => sound_text(on).replace(`"liters":`, `"liters":-`)
      :wrong_length => sound_text(on).replace(`"heights":[`, `"heights":[0,`)
      :replaced(sample) => sample.tree().json()
    }

    members.push("{json.quote(on.name)}:{text}")
  }

  "\{" + members.join(",") + "}"
}

test "a mountain's plan and best depend on its own entries alone" (entries: [Entry; 6]) {
  plans = read_record<Plan>(write_record(entries, on => json.encode(solution(on))))
  deliveries = read_record<Best>(write_record(entries, on => json.encode(solved(on))))
  for i, on in Mountain.all {
    expect plans?.get(on.name) == (if entries[i] is :sound { solution(on) } else { none })
    expect deliveries?.get(on.name) == (if entries[i] is :sound { solved(on) } else { none })
  }
}

fn solved(on: Mountain) -> Best { Best { plan: solution(on), stars: 3 } }

test "a delivery with a full tank can be read back" {
  tab = open_tab("/")
  tab.click("Add a trip")
  tab.type("Place of trip 1", "60")
  enter(tab, "Liters for trip 1", "500")
  run_with(tab, 500)
  expect tab.is_visible("Delivered at 1.25 m/s")
  expect tab.texts(css(".goals .met b")) == ["29.7 s", "66 fr"]

  tab.reload()
  expect tab.count(css(".tick")) == 1 and stars_shown(tab) == 2
  for button in ["Start over", "Go back to my best plan"] { tab.click(button) }
  expect tab.value("Liters in the tank") == "500" and tab.value("Liters for trip 1") == "500"
  expect tab.texts(css(".trip-distance")) == ["55.8 m"]
}
