import test_tabs
import ../support/page { caption, open_still }

with test_tabs

test "the steps that would make too many crossings are dimmed, and a hint says so" {
  (steps, hint) = (
    ["Trim", "Carve", "Split", "Fan", "Quarter", "Swirl"],
    "The dimmed steps would make more than 500 crossings.",
  )

  tab = open_still("/?ball=icosahedron-trim.120.10000")
  expect steps.all(step => tab.is_enabled(step)) and not tab.is_visible(hint)
  tab.click("Carve")
  expect caption(tab)[1].contains(" · 180 crossings · ")
  expect steps.filter(step => tab.is_enabled(step)) == ["Carve"] and tab.is_visible(hint)
}

test "one Undo brings back all the steps that a larger seed took off" {
  set_time_limit(120s)
  tab = open_still("/?ball=tetrahedron-trim-trim-trim-trim.120.10000")
  tab.click("Icosahedron")
  expect tab.is_visible("Took off 2 steps to stay within 500 crossings.")
  expect caption(tab)[0] == "Icosahedron, trim, trim"
  expect caption(tab)[1].contains(" · 270 crossings · ")
  tab.click("Undo")
  expect caption(tab)[0] == "Tetrahedron, trim, trim, trim, trim"
  expect caption(tab)[1].contains(" · 486 crossings · ")
}
