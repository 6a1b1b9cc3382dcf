import test_tabs { css }
import ../support/page { cut_list, open_still, print_choices }

with test_tabs

test "A5 comes before A4, and has its own count of sheets and cut list" {
  set_time_limit(120s)
  tab = open_still()
  for label in ["Takraw", "Print"] { tab.click(label) }
  expect tab.texts(css("[aria-label='Paper size'] button")) == ["A5", "A4", "Letter", "A3"]
  expect print_choices(tab)[0] == "A4" and tab.is_visible("12 pieces to cut")
  tab.click("A5")
  expect tab.is_visible("18 pieces to cut") and tab.is_visible("Print 5 sheets")
  expect cut_list(tab) == ["A", "B", "C", "D", "E", "F"].map(strip => "{strip} 10 408.4 mm 3")
  expect tab.count(css(":nth-child(4 of .mark)")) == 12
  expect tab.count(css(":nth-child(5 of .mark)")) == 0
}

test "the four papers' buttons fit side by side on a phone" {
  tab = open_still("/?ball=cube")
  tab.resize(320, 740)
  tab.click("Print")
  buttons = tab.bounding_boxes(css("[aria-label='Paper size'] button"))
  expect buttons.size == 4
  expect buttons.all(box => box.y == buttons[0].y and 0.0 <= box.x and box.x + box.width <= 320.0)
  expect not tab.overflows_horizontally(css("[aria-label='Paper size']"))
}

test "the cut list can be sorted by length, and the sheets keep their order" {
  tab = open_still("/?ball=prism-carve.120.10000&paper=a4")
  tab.click("Print")
  short = ["A", "B", "C", "D", "E"].map(strip => "{strip} 8 321.7 mm 2")
  long = ["F", "G"].map(strip => "{strip} 10 360.0 mm 2")
  for presses, rows in [short + long, short + long, long + short, short + long] {
    if presses > 0 { tab.click("Length") }
    expect cut_list(tab) == rows
    expect tab.texts(css(".name")).join(" ") == "A1 A2 B1 B2 C1 C2 D1 D2 E1 E2 F1 F2 G1 G2"
  }
}
