import test_tabs { css }
import ../support/page { caption, open_still, right }

with test_tabs

test "steps are stacked, put in another order and taken off" {
  tab = open_still()
  tab.click("Cube")
  tab.click("Carve")
  expect caption(tab) == ["Cube, trim, carve", "14 strips · 72 crossings · 120 mm"]
  tab.press_in(css(".steps li:first-child button:not(.ghost)"), "space")
  tab.press("right")
  tab.press("space")
  expect tab.texts(css(".step")) == ["1. Carve", "2. Trim"]
  expect tab.is_focused(css(".steps li:last-child button:not(.ghost)"))
  expect caption(tab) == ["Cube, carve, trim", "8 strips · 72 crossings · 120 mm"]
  tab.click("Remove step 1")
  expect caption(tab) == ["Cube, trim", "4 strips · 36 crossings · 120 mm"]
  tab.click("Remove step 1")
  expect tab.has_text(css(".steps"), "No steps yet")
}

test "a ball can't grow past 500 crossings, by a step or by a larger seed" {
  tab = open_still()
  for label in ["Tetrahedron", "Swirl", "Carve"] { tab.click(label) }
  expect tab.is_enabled("Carve") and tab.is_disabled("Trim")
  tab.click("Dodecahedron")
  expect caption(tab) == ["Dodecahedron, trim, swirl", "6 strips · 450 crossings · 120 mm"]
  expect tab.is_visible("Took off 1 step to stay within 500 crossings.")
}

test "the steps that would make too many crossings are dimmed, and a hint says so" {
  (steps, hint) = (
    ["Trim", "Carve", "Split", "Fan", "Quarter", "Swirl"],
    "The dimmed steps would make more than 500 crossings.",
  )

  tab = open_still("/?ball=icosahedron-trim.120.10000")
  expect steps.all(step => tab.is_enabled(step)) and not tab.is_visible(hint)
  tab.click("Carve")
  expect caption(tab)[1].contains(" · 180 crossings · ")
  expect steps.filter(step => tab.is_enabled(step)) == ["Carve"] and tab.is_visible(hint)
}

test "one Undo brings back all the steps that a larger seed took off" {
  set_time_limit(120s)
  tab = open_still("/?ball=tetrahedron-trim-trim-trim-trim.120.10000")
  tab.click("Icosahedron")
  expect tab.is_visible("Took off 2 steps to stay within 500 crossings.")
  expect caption(tab)[0] == "Icosahedron, trim, trim"
  expect caption(tab)[1].contains(" · 270 crossings · ")
  tab.click("Undo")
  expect caption(tab)[0] == "Tetrahedron, trim, trim, trim, trim"
  expect caption(tab)[1].contains(" · 486 crossings · ")
}
