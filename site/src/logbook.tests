import test_tabs { BrowserTab, css, open_tab }
import ./helpers { open_mountain, run_with }

with test_tabs

test "each run is logged under its mountain, and its plan can be brought back" {
  tab = open_tab("/")
  run_with(tab, 310)
  open_mountain(tab, "Mirror Lake")
  expect tab.is_visible("Your runs on this mountain will be listed here.")
  run_with(tab, 350)
  tab.click("Add a trip")
  run_with(tab, 500)
  expect tab.texts(css(".logbook tbody tr")) == [
    "2 Hit the buffers at 6.06 m/s 500 L 70 L 11.0 s 607 fr Restore",
    "1 Delivered at 2.05 m/s 350 L 0 L 12.5 s 607 fr Restore",
  ]
  expect tab.count(css(".logbook .star.earned")) == 2

  tab.click("Restore run 1")
  expect tab.value("Liters in the tank") == "350" and tab.is_visible("0 of 1")
}

fn run_numbers(tab: BrowserTab) -> Text {
  tab.texts(css(".logbook tbody tr")).map(row => Text(row.cut(' ').0)).join(", ")
}

test "the runs can be sorted by their load, and Restore goes with its row" {
  tab = open_tab("/")
  for liters in [310, 400, 250] { run_with(tab, liters) }
  expect run_numbers(tab) == "3, 2, 1"
  for order in ["3, 1, 2", "2, 1, 3"] {
    tab.click("Loaded")
    expect run_numbers(tab) == order
  }

  tab.click(css(".logbook tbody tr:first-child button"))
  expect tab.value("Liters in the tank") == "400"
  tab.click("Undo")
  expect tab.value("Liters in the tank") == "250"
}

test "only the latest twelve runs are kept" {
  tab = open_tab("/")
  for liters in 1..=13 { run_with(tab, liters) }
  rows = tab.texts(css(".logbook tbody tr"))
  expect rows.size == 12 and rows[0].starts_with("13 ") and rows[11].starts_with("2 ")
}
