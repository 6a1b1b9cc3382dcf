import test_tabs { BrowserTab, css, open_tab }

with test_tabs

pub fn caption(tab: BrowserTab) -> List<Text> { tab.texts(css(".stage hgroup > *")) }

test "the page opens on a ball" {
  tab = open_tab("/")
  expect caption(tab) == ["Icosahedron, trim", "10 strips · 90 crossings · 120 mm"]
  middle = tab.bounding_box(css("#ball")).width / 2.0
  expect tab.color_at(css("#ball"), middle, middle).a == 255
  expect tab.color_at(css("#ball"), 10.0, 10.0).a == 0
}

test "steps are stacked, put in another order and taken off" {
  tab = open_tab("/")
  tab.click("Cube")
  tab.click("Carve")
  expect caption(tab) == ["Cube, trim, carve", "14 strips · 72 crossings · 120 mm"]
  tab.press_in(css(".steps li:first-child button:not(.ghost)"), "space")
  tab.press("right")
  tab.press("space")
  expect tab.texts(css(".step")) == ["1. Carve", "2. Trim"]
  expect tab.is_focused(css(".steps li:last-child button:not(.ghost)"))
  expect caption(tab) == ["Cube, carve, trim", "8 strips · 72 crossings · 120 mm"]
  tab.click("Remove step 1")
  expect caption(tab) == ["Cube, trim", "4 strips · 36 crossings · 120 mm"]
  tab.click("Remove step 1")
  expect tab.has_text(css(".steps"), "No steps yet")
}

test "a ball can't grow past 500 crossings, by a step or by a larger seed" {
  tab = open_tab("/")
  for label in ["Tetrahedron", "Swirl", "Carve"] { tab.click(label) }
  expect tab.is_enabled("Carve") and tab.is_disabled("Trim")
  tab.click("Dodecahedron")
  expect caption(tab) == ["Dodecahedron, trim, swirl", "6 strips · 450 crossings · 120 mm"]
  expect tab.is_visible("Took off 1 step to stay within 500 crossings.")
}
