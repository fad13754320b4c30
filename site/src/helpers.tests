// Steps that the page's tests share.
import test_tabs { BrowserTab, css, open_tab, wait }

pub const close_trips_link = "/?plan=staircase_66_96_191_223_274_327_355_1152_60_318_60_654_61_342"

// Opens the page, switches the survey on, and gives it the three seconds that it may take.
pub fn surveyed(address: Str) -> BrowserTab {
  tab = open_tab(address)
  tab.click(css("#survey"))
  wait(3s)
  tab
}

pub fn open_mountain(tab: BrowserTab, title: Str) { tab.click(css("[role=tab]", showing: title)) }

pub fn post_height(tab: BrowserTab, post: Int) -> Text? {
  tab.attribute(css("[aria-label='Post {post}']"), "aria-valuetext")
}

// Presses at one spot of the picture and moves to another, without letting go.
pub fn begin_drag(tab: BrowserTab, from: (F64, F64), to: (F64, F64)) {
  tab.point_at(css(".scene"), from.0, from.1)
  tab.pointer_down()
  tab.point_at(css(".scene"), (from.0 + to.0) / 2.0, (from.1 + to.1) / 2.0)
  tab.point_at(css(".scene"), to.0, to.1)
}

pub fn enter(tab: BrowserTab, field: Str, text: Str) {
  tab.type(field, text)
  tab.press("tab")
}

// Opens a link, and makes its plan the player's own by changing it and changing it back.
pub fn take_over(tab: BrowserTab, link: Str) {
  tab.visit(link)
  for button in ["One liter more", "One liter less"] { tab.click(button) }
}

pub fn run_with(tab: BrowserTab, liters: Int) {
  enter(tab, "Liters in the tank", "{liters}")
  run_to_end(tab)
}

pub fn run_to_end(tab: BrowserTab) {
  tab.click("Release the brake")
  if tab.is_visible("Skip to the end") { tab.click("Skip to the end") }
}

pub fn verdict(tab: BrowserTab) -> List<Text> { tab.texts(css(".verdict h2")) }

pub fn gauges(tab: BrowserTab) -> List<Text> { tab.texts(css(".gauges dd")) }

// The stars on the open mountain's tab, or none if it has no tick.
pub fn stars_on_record(tab: BrowserTab) -> Int? {
  stars = tab.count(css("[aria-selected=true] .star.earned"))
  if tab.count(css("[aria-selected=true] .tick")) == 1 { return stars }
  expect stars == 0
  none
}
