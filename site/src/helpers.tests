// Steps that the page's tests share.
import test_tabs { BrowserTab, css, open_tab, wait }

// Cowbell Meadow with 274 L, on a track that earns three stars.
pub const friends_link = "/?plan=meadow_13_75_99_144_186_212_261_274"

// Granite Knuckle's first plan, after which the foreman names Post 6.
pub const knuckle_link = "/?plan=knuckle_32_130_168_186_234_286_335_420"

// Giant's Stairs on its three-star track. `trips` has each trip's place and liters, as a link does.
pub fn stairs_link(liters: Int, trips: Str) -> Text {
  "/?plan=staircase_66_96_191_223_274_327_355_{liters}_{trips}"
}

// The same track with its three-star water, and the trips at these places.
pub fn three_trips_link(places: [Int]) -> Text {
  stairs_link(1152, "{places[0]}_318_{places[1]}_654_{places[2]}_342")
}

pub const solved_stairs_link = three_trips_link([53, 65, 73])
pub const close_trips_link = three_trips_link([60, 60, 61])

// A plan with no trips, as the browser keeps it. It's written out by hand, so that a change to the
// saved form fails a test. Those heights are Cowbell Meadow's first.
pub fn plan_json(liters: Int, heights: Str = "37,75,113,150,188,225,262") -> Text {
  `{"heights":[H],"liters":L,"trips":[]}`.replace("H", heights).replace("L", "{liters}")
}

// A saved record that has an entry for just one mountain.
pub fn record_json(name: Str, entry: Str) -> Text { "\{\"{name}\":{entry}}" }

// Saves a plan as another tab would, but before this tab can hear of it.
pub fn save_unheard(tab: BrowserTab, name: Str, plan: Str) {
  tab.store(:local, "drafts", record_json(name, plan), is_heard: false)
}

// Opens the page, switches the survey on, and gives it the three seconds that it may take.
pub fn surveyed(address: Str) -> BrowserTab {
  tab = open_tab(address)
  tab.click(css("#survey"))
  wait(3s)
  tab
}

pub fn open_mountain(tab: BrowserTab, title: Str) { tab.click(css("[role=tab]", showing: title)) }

pub fn post_height(tab: BrowserTab, post: Int) -> Text? {
  tab.attribute(css("[aria-label='Post {post}']"), "aria-valuetext")
}

// Presses at one spot of the picture and moves to another, without letting go.
pub fn begin_drag(tab: BrowserTab, from: (F64, F64), to: (F64, F64)) {
  tab.point_at(css(".scene"), from.0, from.1)
  tab.pointer_down()
  tab.point_at(css(".scene"), (from.0 + to.0) / 2.0, (from.1 + to.1) / 2.0)
  tab.point_at(css(".scene"), to.0, to.1)
}

pub fn enter(tab: BrowserTab, field: Str, text: Str) {
  tab.type(field, text)
  tab.press("tab")
}

// Opens a link, and makes its plan the player's own by changing it and changing it back.
pub fn take_over(tab: BrowserTab, link: Str) {
  tab.visit(link)
  for button in ["One liter more", "One liter less"] { tab.click(button) }
}

pub fn run_with(tab: BrowserTab, liters: Int) {
  enter(tab, "Liters in the tank", "{liters}")
  run_to_end(tab)
}

pub fn run_to_end(tab: BrowserTab) {
  tab.click("Release the brake")
  if tab.is_visible("Skip to the end") { tab.click("Skip to the end") }
}

// Runs the plan on show, and gives the foreman his three seconds.
pub fn run_for_foreman(tab: BrowserTab) {
  run_to_end(tab)
  wait(3s)
}

pub fn verdict(tab: BrowserTab) -> List<Text> { tab.texts(css(".verdict h2")) }

pub fn remedy(tab: BrowserTab) -> List<Text> { tab.texts(css(".remedy p")) }

pub fn marks(tab: BrowserTab) -> List<Text> { tab.texts(css(".post-mark")) }

pub fn gauges(tab: BrowserTab) -> List<Text> { tab.texts(css(".gauges dd")) }

// The stars on all the mountains' tabs.
pub fn stars_shown(tab: BrowserTab) -> Int { tab.count(css("[role=tab] .star.earned")) }

// The stars on the open mountain's tab, or none if it has no tick.
pub fn stars_on_record(tab: BrowserTab) -> Int? {
  stars = tab.count(css("[aria-selected=true] .star.earned"))
  if tab.count(css("[aria-selected=true] .tick")) == 1 { return stars }
  expect stars == 0
  none
}

// Mirror Lake's first track with 500 L, and a trip that dumps 70 L halfway.
pub fn lake_with_trip() -> BrowserTab {
  tab = open_tab("/")
  open_mountain(tab, "Mirror Lake")
  tab.click("Add a trip")
  enter(tab, "Liters in the tank", "500")
  tab
}
