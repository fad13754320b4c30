import random
import test_tabs { BrowserTab, css, open_tab, wait }
import ../helpers { begin_drag, enter, gauges, open_mountain }
import ../rules/mountain { Mountain }

with test_tabs

// Comes to a post by Tab from the one below, or to the first by Shift+Tab.
fn tab_to(tab: BrowserTab, post: Int) {
  if post == 1 {
    tab.press_in("Post 2", "shift+tab")
  } else {
    tab.press_in("Post {post - 1}", "tab")
  }
}

// Presses a post, and doesn't let go.
fn hold(tab: BrowserTab, post: Int) {
  tab.hover(css("[aria-label='Post {post}'] .knob"))
  tab.pointer_down()
}

// Where a car's ghost is, counted in posts. They're drawn 110 apart, from the valley at 105.
fn ghost(tab: BrowserTab, car: Str) -> F64 {
  transform = tab.attribute(css(".ghosts .{car}-car"), "transform") else panic("it has no place")
  x = transform.replace("translate(", "").cut(' ').0.to_float() else panic("that isn't a number")
  (x - 105.0) / 110.0
}

// The ghosts' places, if they show, and the graphs' figures.
fn shown(tab: BrowserTab) -> (List<F64>, List<Text>) {
  cars: List<Text> = if tab.count(css(".ghosts")) == 1 { ["piano", "tank"] } else { [] }
  (cars.map(car => ghost(tab, car)), tab.texts(css(".graphs .key b")))
}

test "holding a post shows where the tank will be as the piano passes it" {
  tab = open_tab("/")
  begin_drag(tab, (215.0, 523.0), (215.0, 523.0))
  expect tab.attribute(css(".ghosts .piano-car"), "transform") == "translate(216.0 522.6)"
  expect tab.attribute(css(".ghosts .tank-car"), "transform") == "translate(874.3 298.2)"
}

test "holding a drop shows both cars at its trip, with the dump counted in" {
  tab = open_tab("/?plan=meadow_37_75_113_150_188_225_262_300_20_100")
  tab.hover(css(".handle.trip text"))
  tab.pointer_down()
  expect tab.attribute("Graph of the pulls", "aria-valuetext") == "18.6 m"
  expect tab.texts(css(".pull-graph .key")) == ["Tank 3.32 kN", "Piano 3.64 kN"]

  // The track is nearly straight, so a fifth of it is 1.6 of the 8 gaps between its posts.
  expect ghost(tab, "piano").is_near(1.6, 0.01) and ghost(tab, "tank").is_near(6.4, 0.01)

  tab.pointer_up()
  expect tab.count(css(".ghosts")) == 0 and tab.texts(css(".trip-distance")) == ["18.6 m"]
  expect tab.texts(css(".pull-graph .key")) == ["Tank 3.73 kN", "Piano 3.54 kN"]
}

test "Tab to a post shows where the tank is as the piano passes it" {
  tab = open_tab("/")
  open_mountain(tab, "Granite Knuckle")
  hold(tab, 2)
  held = shown(tab)
  tab.pointer_up()
  expect tab.count(css(".ghosts")) == 0

  tab_to(tab, 2)
  expect shown(tab) == held
  expect ghost(tab, "piano").is_near(2.0, 0.02) and 5.0 < ghost(tab, "tank") < 6.0
  expect tab.is_disabled("Undo") and tab.is_disabled("Start over")
  tab.press("tab")
  expect ghost(tab, "piano").is_near(3.0, 0.02) and 4.0 < ghost(tab, "tank") < 5.0
}

test "once the brake is released, the graphs leave the focused post and follow the run" {
  set_time_limit(120s)
  tab = open_tab("/")
  tab.set_frame_rate(5)
  enter(tab, "Liters in the tank", "300")
  tab_to(tab, 4)
  expect tab.count(css(".ghosts")) == 1
  tab.press("r")
  wait(2s)
  expect tab.count(css(".ghosts")) == 0 and tab.is_focused("Post 4")
  expect tab.texts(css(".speed-graph .key b")) == gauges(tab)[..1]
  wait(10s)
  expect tab.texts(css(".speed-graph .key b")) == ["2.88 m/s"]
}

test "on any mountain, Tab or an arrow shows of a post just what holding it shows" {
  set_time_limit(120s)
  on = each(Mountain.all)
  var rng = random.new(u32(Int(on)))
  tab = open_tab("/")
  open_mountain(tab, on.site().title)
  for key in ["tab", ["up", "down", "shift+left", "shift+right"][rng.below(4)]] {
    post = 1 + rng.below(7)
    if key == "tab" { tab_to(tab, post) } else { tab.press_in("Post {post}", key) }
    by_keys = shown(tab)
    hold(tab, post)
    expect by_keys == shown(tab)
    tab.pointer_up()
  }
}

type Move = tab_to | arrow | hold | tap | point_at_graph | leave | release | change_mountain

fn post_shown(tab: BrowserTab) -> Int? { (try shown(tab).0.first()).round().to_int() }

// `keyed` is the post that the keys are showing, which always has the focus.
test "the keys' post shows until it's ended, except while the pointer asks about another" {
  set_time_limit(120s)
  var rng = random.new(each(1, 2, 3)), keyed: Int? = none, at = 0
  tab = open_tab("/")
  for _ in 0..30 {
    post = 1 + rng.below(3)
    match Move.all[rng.below(Move.all.size)] {
      :tab_to => {
        tab_to(tab, post)
        keyed = post
      }
      :arrow => {
        tab.press_in("Post {post}", "up")
        keyed = post
      }
      :hold => {
        hold(tab, post)
        expect post_shown(tab) == post
        tab.pointer_up()
        if keyed != post { keyed = none }
      }
      :tap => {
        tab.tap(css("[aria-label='Post {post}'] .knob"))
        if keyed != post { keyed = none }
      }
      :point_at_graph => {
        // This is the end of the journey, and the summit is one beyond the last post.
        tab.point_at(css(".pull-graph .plot"), 424.0, 80.0)
        expect post_shown(tab) == 8
        tab.hover(css("h1"))
      }
      :leave => {
        tab.focus("Fill the tank")
        keyed = none
      }
      :release => {
        tab.press("r")
        if tab.is_visible("Skip to the end") { tab.press("r") }
        keyed = none
      }
      :change_mountain => {
        // Some browsers leave the focus where it was when a button is clicked.
        at = 1 - at
        tab.fire_event(css("[role=tab]", showing: Mountain.all[at].site().title), "click")
        keyed = none
      }
    }

    expect post_shown(tab) == keyed
  }
}
