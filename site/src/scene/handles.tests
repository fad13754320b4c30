// On Cowbell Meadow, post 4 begins 15 m up, and is drawn at (545, 410).
import test_tabs { css, open_tab }
import ../helpers { begin_drag, open_mountain, post_height }

with test_tabs

test "a drag moves a post without a jump, and is undone in one step" {
  tab = open_tab("/")
  begin_drag(tab, (550.0, 420.0), (600.0, 380.0))
  tab.pointer_up()
  tab.point_at(css(".scene"), 545.0, 300.0)
  expect post_height(tab, 4) == "19.0 m"
  tab.click("Undo")
  expect post_height(tab, 4) == "15.0 m" and tab.is_disabled("Undo")
  tab.click("Redo")
  expect post_height(tab, 4) == "19.0 m"
}

test "a post stops at its limit, even if the pointer leaves the picture" {
  tab = open_tab("/")
  begin_drag(tab, (545.0, 410.0), (545.0, 700.0))
  tab.pointer_up()
  tab.point_at(css(".scene"), 545.0, 300.0)
  expect post_height(tab, 4) == "8.0 m"
}

test "a click on a post, or a drag through the sky, changes nothing" {
  tab = open_tab("/")
  begin_drag(tab, (545.0, 410.0), (545.0, 410.0))
  tab.pointer_up()
  begin_drag(tab, (545.0, 200.0), (545.0, 380.0))
  tab.pointer_up()
  expect tab.is_disabled("Undo") and tab.is_disabled("Start over")
}

test "Escape or Undo in the middle of a drag puts the post back and lets go of it" {
  tab = open_tab("/")
  begin_drag(tab, (545.0, 410.0), (545.0, 380.0))
  expect post_height(tab, 4) == "18.0 m"
  tab.press(each("escape", "ctrl+z"))
  tab.point_at(css(".scene"), 545.0, 360.0)
  tab.pointer_up()
  expect post_height(tab, 4) == "15.0 m" and tab.is_disabled("Undo")
}

test "a second finger is ignored, and an interrupted touch is taken back" {
  tab = open_tab("/")
  tab.finger_down(css(".scene"), 545.0, 410.0)
  tab.finger_move(css(".scene"), 545.0, 360.0)
  tab.finger_down(css(".scene"), 325.0, 485.0, finger: 2)
  tab.finger_move(css(".scene"), 325.0, 440.0, finger: 2)
  expect post_height(tab, 4) == "20.0 m" and post_height(tab, 2) == "7.5 m"
  tab.cancel_touch()
  expect post_height(tab, 4) == "15.0 m"
}

test "Undo never brings one mountain's plan to another" {
  tab = open_tab("/")
  tab.press_in(css("[aria-label='Post 4']"), "up")
  open_mountain(tab, "Mirror Lake")
  tab.press("ctrl+z")
  expect post_height(tab, 4) == "8.8 m"
}

test "a drag that begins with a number half typed keeps both" {
  tab = open_tab("/")
  tab.type("Liters in the tank", "310")
  begin_drag(tab, (545.0, 410.0), (545.0, 380.0))
  tab.pointer_up()
  expect post_height(tab, 4) == "18.0 m" and tab.value("Fill the tank") == "310"
}

test "a trip is dragged along the track, and measured from the summit" {
  tab = open_tab("/")
  tab.click("Add a trip")
  expect tab.texts(css(".trip-distance")) == ["46.5 m"]
  begin_drag(tab, (545.0, 456.0), (281.0, 456.0))
  expect tab.texts(css(".trip-distance")) == ["74.4 m"]
  tab.point_at(css(".scene"), 5.0, 456.0)
  tab.pointer_up()
  expect tab.value("Place of trip 1") == "99"
  expect tab.attribute(css(".handle.trip"), "transform") == "translate(113.8 603.0)"
}
