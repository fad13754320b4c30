import test_tabs { css, open_tab }
import ../helpers { open_mountain }

with test_tabs

test "each mountain opens with the piano in the valley and the tank at its own summit" {
  tab = open_tab("/")
  expect tab.texts(css(".brief h2")) == ["Cowbell Meadow"]
  expect tab.attribute(css(".tank-car"), "transform") == "translate(985.0 260.0)"
  open_mountain(tab, "Giant's Stairs")
  expect tab.texts(css(".brief h2")) == ["Giant's Stairs"]
  expect tab.attribute(css(".piano-car"), "transform") == "translate(105.0 560.0)"
  expect tab.attribute(css(".tank-car"), "transform") == "translate(985.0 140.0)"
}

test "three mountains draw a grand piano, and only Granite Knuckle draws granite" {
  tab = open_tab("/")
  for (title, is_grand) in [
    ("Cowbell Meadow", false), ("Mirror Lake", false), ("Devil's Gorge", true),
    ("The Whaleback", false), ("Granite Knuckle", true), ("Giant's Stairs", true),
  ] {
    open_mountain(tab, title)

    // A grand has a raised lid as well as its case.
    expect tab.count(css(".piano .lacquer")) == (if is_grand { 2 } else { 1 })
    expect tab.count(css(".granite")) == (if title == "Granite Knuckle" { 2 } else { 0 })
  }

  open_mountain(tab, "Granite Knuckle")
  for post in [2, 3] {
    top = tab.attribute("Post {post}", "transform") else panic("a post has a place")
    expect tab.count(css("[transform='{top}'] > .granite")) == 1
  }
}
