// The figures here come from a separate model, which stepped through time and not along the track.
import test_tabs { css, open_tab, wait }
import ../helpers { begin_drag, enter, gauges, run_to_end, run_with, verdict }

with test_tabs

test "water that only matches the piano never moves it" {
  tab = open_tab("/")
  tab.click("Release the brake")
  wait(1s)
  expect verdict(tab) == ["The cars never moved"]
  expect gauges(tab) == ["0.00 m/s", "0.0 s", "0.0 m", "0.0 m", "200 L", "0 L"]
}

test "one liter is the difference between a delivery and a wreck" {
  tab = open_tab("/")
  expect tab.texts(css(".speed-sign .limit")) == ["3.5"]
  run_with(tab, 316)
  expect verdict(tab) == ["Delivered at 3.49 m/s"] and tab.count(css(".hotel.lit")) == 1
  expect tab.texts(css(".goals .met span")) == ["Load at most 320 L", "Spend at most 800 fr"]
  expect tab.texts(css(".goals .over span")) == ["Arrive within 30 s"]
  expect tab.name_of(css(".verdict .stars")) == "2 of 3 stars"

  run_with(tab, 317)
  expect verdict(tab) == ["Hit the buffers at 3.52 m/s"] and tab.count(css(".wrecked")) == 1
  expect tab.count(css(".hotel.lit, .goals .met, .verdict .stars")) == 0
}

test "after a delivery, the foreman names the first goal that was missed: water, time, then cost" {
  (code, speed, missed, challenge) = each(
    ("37_75_113_150_188_225_262_330_50_50", "3.07", "330 L, 46.0 s", "Now try it with less water."),
    ("26_64_102_139_177_214_251_295", "2.66", "868 fr", "Now try it cheaper."),
    ("27_65_103_140_178_215_252_300", "2.88", "", "Not a scratch, and every goal met."),
  )
  tab = open_tab("/?plan=meadow_{code}")
  run_to_end(tab)
  expect verdict(tab) == ["Delivered at {speed} m/s"]
  expect tab.texts(css(".goals .over b")).join(", ") == missed
  expect tab.texts(css(".verdict p"))[0].starts_with(challenge)
  if missed == "" { expect tab.texts(css(".goals .met b"))[2] == "789 fr" }
}

test "a stall is marked where it happened, and a trip dumps only what's aboard" {
  tab = open_tab("/")
  tab.click("Add a trip")
  enter(tab, "Liters for trip 1", "500")
  run_with(tab, 400)
  expect verdict(tab) == ["Stalled after 65.3 m"]
  expect gauges(tab)[2..] == ["65.3 m", "65.3 m", "0 L", "400 L"]
  expect tab.texts(css(".splash text")) == ["−400 L"]
  expect tab.attribute(css(".piano-car"), "transform") == "translate(722.7 349.2)"
  expect tab.attribute(css(".end-sign"), "transform") == "translate(722.7 349.2)"
  expect tab.attribute(css(".tank-car"), "transform") == "translate(367.2 470.4)"
  expect tab.attribute(css(".tank-water"), "height") == "0"
  expect tab.attribute(css(".tank-rope"), "points")?.cut(' ').0 == "367.2,459.4"
  expect tab.attribute(css(".piano-rope"), "points")?.cut(' ').0 == "722.7,342.2"
  expect tab.has_text(css(".verdict p"), "the piano pulls 3.53 kN, and the tank only 2.81 kN")
}

test "all through a run, the distances match and the water adds up" {
  set_time_limit(180s)
  tab = open_tab("/")
  tab.set_frame_rate(each(5, 30))
  tab.click("Add a trip")
  enter(tab, "Liters in the tank", "330")
  tab.click("Release the brake")
  var distances = Set<Text>()
  for _ in 0..24 {
    wait(500ms)
    shown = gauges(tab)
    distances.add(shown[2])
    expect shown[2] == shown[3]
    expect shown[4..] == ["330 L", "0 L"] or shown[4..] == ["280 L", "50 L"]
  }

  expect distances.size > 20 and gauges(tab)[2..] == ["93.0 m", "93.0 m", "280 L", "50 L"]
}

test "a change in the middle of a run calls it off" {
  set_time_limit(120s)
  tab = open_tab("/")
  tab.set_frame_rate(5)
  enter(tab, "Liters in the tank", "310")
  tab.press("r")
  wait(2s)
  expect gauges(tab)[2] != "0.0 m"
  tab.click(
    each("One liter more", "Undo", "Start over", "Add a trip", css("[role=tab]", showing: "Lake"))
  )
  wait(20s)
  expect verdict(tab) == [] and gauges(tab)[2] == "0.0 m" and tab.is_visible("Release the brake")
}

test "a drag calls a run off before the post is let go, and that run earns nothing" {
  set_time_limit(120s)
  tab = open_tab("/")
  tab.set_frame_rate(5)
  enter(tab, "Liters in the tank", "310")
  tab.press("r")
  wait(1s)
  expect gauges(tab)[2] != "0.0 m"
  begin_drag(tab, (545.0, 410.0), (545.0, 380.0))
  wait(20s)
  expect verdict(tab) == [] and gauges(tab)[2] == "0.0 m" and tab.count(css(".tick")) == 0
}

test "a changed plan keeps the last verdict to learn from, but not its stars" {
  tab = open_tab("/")
  run_with(tab, 316)
  tab.click("One liter more")
  expect verdict(tab) == ["Last run: Delivered at 3.49 m/s"] and tab.count(css(".goals .met")) == 0
  tab.click("On to Mirror Lake")
  expect verdict(tab) == [] and tab.texts(css(".brief h2")) == ["Mirror Lake"]
}
