import test_tabs { BrowserTab, css }
import ../support/page { caption, open_still }

with test_tabs

test "an idea replaces the design, and can be undone" {
  tab = open_still("/?ball=prism.90")
  tab.click("Takraw")
  expect caption(tab) == ["Dodecahedron", "6 strips · 30 crossings · 130 mm"]
  tab.click("Undo")
  expect caption(tab) == ["Prism", "1 strip · 15 crossings · 90 mm"]
}

fn pressed_ideas(tab: BrowserTab) -> List<Text> { tab.texts(css(".gallery [aria-pressed='true']")) }

test "an idea is pressed while the design is its own, whatever is chosen on Print" {
  set_time_limit(120s)
  tab = open_still()
  expect pressed_ideas(tab) == ["Carnival"]
  tab.click("Takraw")
  expect pressed_ideas(tab) == ["Takraw"]
  for label in ["Print", "A3", "Curved", "Design"] { tab.click(label) }
  expect pressed_ideas(tab) == ["Takraw"]
  tab.click("Winter")
  expect pressed_ideas(tab).is_empty()
  tab.click("Undo")
  expect pressed_ideas(tab) == ["Takraw"]
}
