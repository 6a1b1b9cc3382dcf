import test_tabs { BrowserTab, TestColor, css }
import ../app { open_still }

with test_tabs

fn open_solid(code: Str) -> BrowserTab {
  tab = open_still("/?ball={code}")
  tab.click("Solid")
  tab
}

// A face is a dull brown, which no strip or edge is.
fn is_bare(color: TestColor) -> Bool {
  color.a == 255 and 140 > color.r > color.g > color.b > color.r / 2
}

test "a strip that's behind a ridge doesn't show through the face in front" {
  tab = open_solid("tetrahedron-fan-fan.120.10000")
  side = tab.bounding_box(css("#ball")).width
  expect is_bare(tab.color_at(css("#ball"), 0.245 * side, 0.372 * side))
}
