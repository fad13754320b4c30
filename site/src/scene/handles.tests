// On Cowbell Meadow, post 4 begins 15 m up, and is drawn at (545, 410).
import test_tabs { css, open_tab }
import ../helpers { begin_drag, post_height }

with test_tabs

test "a drag moves a post without a jump, and is undone in one step" {
  tab = open_tab("/")
  begin_drag(tab, (550.0, 420.0), (600.0, 380.0))
  tab.pointer_up()
  tab.point_at(css(".scene"), 545.0, 300.0)
  expect post_height(tab, 4) == "19.0 m"
  tab.click("Undo")
  expect post_height(tab, 4) == "15.0 m" and tab.is_disabled("Undo")
  tab.click("Redo")
  expect post_height(tab, 4) == "19.0 m"
}

test "a post stops at its limit, even if the pointer leaves the picture" {
  tab = open_tab("/")
  begin_drag(tab, (545.0, 410.0), (545.0, 700.0))
  tab.pointer_up()
  tab.point_at(css(".scene"), 545.0, 300.0)
  expect post_height(tab, 4) == "8.0 m"
}

test "a click on a post, or a drag through the sky, changes nothing" {
  tab = open_tab("/")
  begin_drag(tab, (545.0, 410.0), (545.0, 410.0))
  tab.pointer_up()
  begin_drag(tab, (545.0, 200.0), (545.0, 380.0))
  tab.pointer_up()
  expect tab.is_disabled("Undo") and tab.is_disabled("Start over")
}

test "a trip is dragged along the track, and measured from the summit" {
  tab = open_tab("/")
  tab.click("Add a trip")
  expect tab.texts(css(".trip-distance")) == ["46.5 m"]
  begin_drag(tab, (545.0, 456.0), (281.0, 456.0))
  expect tab.texts(css(".trip-distance")) == ["74.4 m"]
  tab.point_at(css(".scene"), 5.0, 456.0)
  tab.pointer_up()
  expect tab.value("Place of trip 1") == "99"
  expect tab.attribute(css(".handle.trip"), "transform") == "translate(113.8 603.0)"
}
