import random
import test_tabs { BrowserTab }
import ../support/page { caption, open_still }

with test_tabs

test "each change is one step to undo, even a long drag, and a repeated choice is none" {
  tab = open_still()
  tab.click("Cube")
  tab.click("Cube")
  tab.point_at("Ball size", 20.0, 8.0)
  tab.pointer_down()
  for x in [60.0, 120.0, 270.0] { tab.point_at("Ball size", x, 8.0) }
  tab.pointer_up()
  tab.press_in("Ball size", "left")
  tab.press("ctrl+z")
  expect tab.value("Ball size") == "300"
  tab.click("Undo")
  expect caption(tab) == ["Cube, trim", "4 strips · 36 crossings · 120 mm"]
  tab.click("Undo")
  expect caption(tab)[0] == "Icosahedron, trim" and tab.is_disabled("Undo")
  tab.press("ctrl+shift+z")
  expect caption(tab)[0] == "Cube, trim"
}

// Drags a slider through points that are these shares of the way along it.
fn drag_slider(tab: BrowserTab, label: Str, shares: [F64]) {
  length = tab.bounding_box(label).width - 2.0
  for i, share in shares {
    tab.point_at(label, 1.0 + share * length, 8.0)
    if i == 0 { tab.pointer_down() }
  }

  tab.pointer_up()
}

test "a slider that's dragged away and back leaves nothing to undo, and keeps what was undone" {
  tab = open_still("/?ball=cube.50")
  tab.click("Prism")
  tab.click("Undo")
  drag_slider(tab, "Ball size", [0.0, 0.5, 0.0])
  expect tab.value("Ball size") == "50"
  expect tab.is_disabled("Undo") and tab.is_enabled("Redo")
}

type Gesture = seed | drag | undo | redo

test "Undo and Redo go through the designs that a person's gestures ended on, and no others" {
  set_time_limit(180s)
  tab = open_still("/?ball=cube.50")
  var rng = random.new(each(1, 2)), at = 0
  var designs: List<List<Text>> = [caption(tab)]
  for _ in 0..25 {
    gesture = Gesture.all[rng.below(Gesture.all.size)]
    match gesture {
      :seed => tab.click(["Cube", "Prism"][rng.below(2)])
      :drag => drag_slider(tab, "Ball size", [0.5, F64(rng.below(2))])
      :undo => {
        tab.press("ctrl+z")
        at = max(at - 1, 0)
      }
      :redo => {
        tab.press("ctrl+shift+z")
        at = min(at + 1, designs.size - 1)
      }
    }

    if gesture is :seed | :drag and caption(tab) != designs[at] {
      at += 1
      designs.truncate(at)
      designs.push(caption(tab))
    }

    expect caption(tab) == designs[at]
    expect (tab.is_enabled("Undo"), tab.is_enabled("Redo")) == (at > 0, at + 1 < designs.size)
  }
}
