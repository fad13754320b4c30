import test_tabs { css, open_tab }

with test_tabs

test "each mountain opens with the piano in the valley and the tank at its own summit" {
  tab = open_tab("/")
  expect tab.texts(css(".brief h2")) == ["Cowbell Meadow"]
  expect tab.attribute(css(".tank-car"), "transform") == "translate(985.0 260.0)"
  tab.click(css("[role=tab]", showing: "Giant's Stairs"))
  expect tab.texts(css(".brief h2")) == ["Giant's Stairs"]
  expect tab.attribute(css(".piano-car"), "transform") == "translate(105.0 560.0)"
  expect tab.attribute(css(".tank-car"), "transform") == "translate(985.0 140.0)"
}

test "the sound stays off once it's turned off" {
  tab = open_tab("/")
  tab.click("Turn the sound off")
  tab.reload()
  tab.click("Turn the sound on")
  expect tab.is_visible("Turn the sound off")
}
