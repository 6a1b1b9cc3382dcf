import random
import test_tabs { BrowserTab, css, open_tab, wait }
import ./support/page { canvas_side, caption, colors_across, open_still }

with test_tabs

test "the page opens on a ball" {
  tab = open_still()
  expect caption(tab) == ["Icosahedron, trim", "10 strips · 90 crossings · 120 mm"]
  middle = canvas_side(tab) / 2.0
  expect tab.color_at(css("#ball"), middle, middle).a == 255
  expect tab.color_at(css("#ball"), 10.0, 10.0).a == 0
}

test "steps are stacked, put in another order and taken off" {
  tab = open_still()
  tab.click("Cube")
  tab.click("Carve")
  expect caption(tab) == ["Cube, trim, carve", "14 strips · 72 crossings · 120 mm"]
  tab.press_in(css(".steps li:first-child button:not(.ghost)"), "space")
  tab.press("right")
  tab.press("space")
  expect tab.texts(css(".step")) == ["1. Carve", "2. Trim"]
  expect tab.is_focused(css(".steps li:last-child button:not(.ghost)"))
  expect caption(tab) == ["Cube, carve, trim", "8 strips · 72 crossings · 120 mm"]
  tab.click("Remove step 1")
  expect caption(tab) == ["Cube, trim", "4 strips · 36 crossings · 120 mm"]
  tab.click("Remove step 1")
  expect tab.has_text(css(".steps"), "No steps yet")
}

test "a ball can't grow past 500 crossings, by a step or by a larger seed" {
  tab = open_still()
  for label in ["Tetrahedron", "Swirl", "Carve"] { tab.click(label) }
  expect tab.is_enabled("Carve") and tab.is_disabled("Trim")
  tab.click("Dodecahedron")
  expect caption(tab) == ["Dodecahedron, trim, swirl", "6 strips · 450 crossings · 120 mm"]
  expect tab.is_visible("Took off 1 step to stay within 500 crossings.")
}

test "the ball spins until it's dragged, and then stays where it's put" {
  set_time_limit(120s)
  tab = open_tab("/")
  tab.set_frame_rate(10)
  wait(2s)
  first = colors_across(tab)
  wait(1s)
  expect colors_across(tab) != first
  tab.point_at(css("#ball"), 300.0, 300.0)
  tab.pointer_down()
  tab.point_at(css("#ball"), 380.0, 330.0)
  tab.pointer_up()
  dragged = colors_across(tab)
  tab.point_at(css("#ball"), 200.0, 200.0)
  wait(1s)
  expect colors_across(tab) == dragged and tab.attribute("Spin", "aria-pressed") == "false"
}

test "a touch that's interrupted doesn't spoil the next, and the arrow keys turn the ball too" {
  tab = open_still()
  first = colors_across(tab)
  tab.press_in(css("#ball"), "left")
  expect colors_across(tab) != first
  tab.press("right")
  expect colors_across(tab) == first
  tab.finger_down(css("#ball"), 300.0, 300.0)
  tab.finger_move(css("#ball"), 396.0, 300.0)
  tab.cancel_touch()
  expect colors_across(tab) != first
  tab.finger_down(css("#ball"), 396.0, 300.0)
  tab.finger_move(css("#ball"), 300.0, 300.0)
  tab.finger_up()
  expect colors_across(tab) == first
}

test "a ball that's changed while it grows still ends up whole" {
  set_time_limit(120s)
  still = open_still()
  still.click("Dodecahedron")
  tab = open_still()
  tab.set_reduced_motion(false)
  tab.set_frame_rate(10)
  for label in ["Cube", "Solid", "Ball", "Dodecahedron"] {
    tab.click(label)
    wait(300ms)
  }

  expect colors_across(tab) != colors_across(still)
  wait(2s)
  expect colors_across(tab) == colors_across(still)
  tab.click("Solid")
  wait(1s)
  expect colors_across(tab) != colors_across(still)
}

test "each change is one step to undo, even a long drag, and a repeated choice is none" {
  tab = open_still()
  tab.click("Cube")
  tab.click("Cube")
  tab.point_at("Ball size", 20.0, 8.0)
  tab.pointer_down()
  for x in [60.0, 120.0, 270.0] { tab.point_at("Ball size", x, 8.0) }
  tab.pointer_up()
  tab.press_in("Ball size", "left")
  tab.press("ctrl+z")
  expect tab.value("Ball size") == "300"
  tab.click("Undo")
  expect caption(tab) == ["Cube, trim", "4 strips · 36 crossings · 120 mm"]
  tab.click("Undo")
  expect caption(tab)[0] == "Icosahedron, trim" and tab.is_disabled("Undo")
  tab.press("ctrl+shift+z")
  expect caption(tab)[0] == "Cube, trim"
}

// Drags a slider through points that are these shares of the way along it.
fn drag_slider(tab: BrowserTab, label: Str, shares: [F64]) {
  length = tab.bounding_box(label).width - 2.0
  for i, share in shares {
    tab.point_at(label, 1.0 + share * length, 8.0)
    if i == 0 { tab.pointer_down() }
  }

  tab.pointer_up()
}

test "a slider that's dragged away and back leaves nothing to undo, and keeps what was undone" {
  tab = open_still("/?ball=cube.50")
  tab.click("Prism")
  tab.click("Undo")
  drag_slider(tab, "Ball size", [0.0, 0.5, 0.0])
  expect tab.value("Ball size") == "50"
  expect tab.is_disabled("Undo") and tab.is_enabled("Redo")
}

type Gesture = seed | drag | undo | redo

test "Undo and Redo go through the designs that a person's gestures ended on, and no others" {
  set_time_limit(180s)
  tab = open_still("/?ball=cube.50")
  var rng = random.new(each(1, 2)), at = 0
  var designs: List<List<Text>> = [caption(tab)]
  for _ in 0..25 {
    gesture = Gesture.all[rng.below(Gesture.all.size)]
    match gesture {
      :seed => tab.click(["Cube", "Prism"][rng.below(2)])
      :drag => drag_slider(tab, "Ball size", [0.5, F64(rng.below(2))])
      :undo => {
        tab.press("ctrl+z")
        at = max(at - 1, 0)
      }
      :redo => {
        tab.press("ctrl+shift+z")
        at = min(at + 1, designs.size - 1)
      }
    }

    if gesture is :seed | :drag and caption(tab) != designs[at] {
      at += 1
      designs.truncate(at)
      designs.push(caption(tab))
    }

    expect caption(tab) == designs[at]
    expect (tab.is_enabled("Undo"), tab.is_enabled("Redo")) == (at > 0, at + 1 < designs.size)
  }
}

test "an idea replaces the design, and can be undone" {
  tab = open_still("/?ball=prism.90")
  tab.click("Takraw")
  expect caption(tab) == ["Dodecahedron", "6 strips · 30 crossings · 130 mm"]
  tab.click("Undo")
  expect caption(tab) == ["Prism", "1 strip · 15 crossings · 90 mm"]
}

test "every tab fits a phone, even with the longest recipe" {
  set_time_limit(120s)
  tab = open_still("/?ball=tetrahedron{"-carve".repeat(6)}")
  tab.resize(360, 740)
  for label in ["Print", "Weave", "Design"] {
    tab.click(label)
    expect not tab.overflows_horizontally(css("html"))
  }
}

test "the page survives someone who presses anything" {
  set_time_limit(180s)
  tab = open_still("/?ball=cube")
  tab.click(each("Design", "Print", "Weave"))
  tab.run_random_steps(40)
  expect tab.is_visible("The Woven Ball")
}
