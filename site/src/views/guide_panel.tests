import test_tabs { BrowserTab, css }
import ../app { open_still }

with test_tabs

// Returns a spot beside the chosen crossing's label, which is above and right of the middle.
fn chosen_spot(tab: BrowserTab) -> (F64, F64) {
  side = tab.bounding_box(css("#ball")).width
  (0.606 * side + 30.0, 0.368 * side)
}

fn chosen_color(tab: BrowserTab) -> Text {
  (x, y) = chosen_spot(tab)
  color = tab.color_at(css("#ball"), x, y)
  if color.g > color.r { "teal" } else if color.g > 2 * color.b { "yellow" } else { "red" }
}

fn open_guide() -> BrowserTab {
  tab = open_still("/?ball=tetrahedron.100.25000")
  tab.click("Weave")
  tab
}

test "the guide lists a strip's crossings, and the ball shows each as the list says" {
  tab = open_guide()
  expect tab.has_text(css(".task"), "nothing to cross yet") and tab.is_disabled("Previous strip")
  tab.click("Next strip")
  expect tab.texts(css(".marks button")) == ["1 under A", "5 over C", "3 under A", "6 over C"]
  expect tab.texts(css(".later")) == ["5 over C", "6 over C"]
  expect chosen_color(tab) == "red"
  tab.click("Next strip")
  tab.click("4 over A")
  expect chosen_color(tab) == "teal"
  tab.click("5 under B")
  expect chosen_color(tab) == "yellow"
  expect tab.has_text(css(".task"), "your ball is done") and tab.is_disabled("Next strip")
}

test "later strips are hidden until they're asked for, and a click picks one" {
  tab = open_guide()
  tab.click("2 under C")
  expect chosen_color(tab) == "red"
  tab.click("Show the later strips too")
  expect chosen_color(tab) == "teal"
  (x, y) = chosen_spot(tab)
  tab.point_at(css("#ball"), x, y)
  tab.pointer_down()
  tab.pointer_up()
  expect tab.texts(css(".panel h2"))[0] == "Strip C 3 of 3"
}

test "the guide starts again if Undo brings back a ball with fewer strips" {
  tab = open_guide()
  for label in ["Design", "Dodecahedron", "Weave"] { tab.click(label) }
  for _ in 0..5 { tab.click("Next strip") }
  expect tab.texts(css(".panel h2"))[0] == "Strip F 6 of 6"
  tab.click("Undo")
  expect tab.texts(css(".panel h2"))[0] == "Strip A 1 of 3"
}
