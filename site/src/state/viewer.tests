import test_tabs { css, open_tab, wait }
import ../support/page { colors_across, open_still }

with test_tabs

test "the ball spins until it's dragged, and then stays where it's put" {
  set_time_limit(120s)
  tab = open_tab("/")
  tab.set_frame_rate(10)
  wait(2s)
  first = colors_across(tab)
  wait(1s)
  expect colors_across(tab) != first
  tab.point_at(css("#ball"), 300.0, 300.0)
  tab.pointer_down()
  tab.point_at(css("#ball"), 380.0, 330.0)
  tab.pointer_up()
  dragged = colors_across(tab)
  tab.point_at(css("#ball"), 200.0, 200.0)
  wait(1s)
  expect colors_across(tab) == dragged and tab.attribute("Spin", "aria-pressed") == "false"
}

test "a touch that's interrupted doesn't spoil the next, and the arrow keys turn the ball too" {
  tab = open_still()
  first = colors_across(tab)
  tab.press_in(css("#ball"), "left")
  expect colors_across(tab) != first
  tab.press("right")
  expect colors_across(tab) == first
  tab.finger_down(css("#ball"), 300.0, 300.0)
  tab.finger_move(css("#ball"), 396.0, 300.0)
  tab.cancel_touch()
  expect colors_across(tab) != first
  tab.finger_down(css("#ball"), 396.0, 300.0)
  tab.finger_move(css("#ball"), 300.0, 300.0)
  tab.finger_up()
  expect colors_across(tab) == first
}

test "a ball that's changed while it grows still ends up whole" {
  set_time_limit(120s)
  still = open_still()
  still.click("Dodecahedron")
  tab = open_still()
  tab.set_reduced_motion(false)
  tab.set_frame_rate(10)
  for label in ["Cube", "Solid", "Ball", "Dodecahedron"] {
    tab.click(label)
    wait(300ms)
  }

  expect colors_across(tab) != colors_across(still)
  wait(2s)
  expect colors_across(tab) == colors_across(still)
  tab.click("Solid")
  wait(1s)
  expect colors_across(tab) != colors_across(still)
}
