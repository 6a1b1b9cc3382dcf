import random
import test_tabs { BrowserTab, css }
import ../support/page { canvas_side, caption, open_still, pressed_button, pressed_buttons }

with test_tabs

// Returns a spot beside the chosen crossing's label, which is above and right of the middle.
fn chosen_spot(tab: BrowserTab) -> (F64, F64) {
  side = canvas_side(tab)
  (0.606 * side + 30.0, 0.368 * side)
}

fn chosen_color(tab: BrowserTab) -> Text {
  (x, y) = chosen_spot(tab)
  color = tab.color_at(css("#ball"), x, y)
  if color.g > color.r { "teal" } else if color.g > 2 * color.b { "yellow" } else { "red" }
}

fn open_guide() -> BrowserTab {
  tab = open_still("/?ball=tetrahedron.100.25000")
  tab.click("Weave")
  tab
}

test "the guide lists a strip's crossings, and the ball shows each as the list says" {
  tab = open_guide()
  expect tab.has_text(css(".task"), "nothing to cross yet") and tab.is_disabled("Previous strip")
  tab.click("Next strip")
  expect tab.texts(css(".marks button")) == ["1 under A", "5 over C", "3 under A", "6 over C"]
  expect tab.texts(css(".later")) == ["5 over C", "6 over C"]
  expect chosen_color(tab) == "red"
  tab.click("Next strip")
  tab.click("4 over A")
  expect chosen_color(tab) == "teal"
  tab.click("5 under B")
  expect chosen_color(tab) == "yellow"
  expect tab.has_text(css(".task"), "your ball is done") and tab.is_disabled("Next strip")
}

test "later strips are hidden until they're asked for, and a click on one changes nothing" {
  tab = open_guide()
  tab.click("2 under C")
  expect chosen_color(tab) == "red"
  tab.click("Show the later strips too")
  expect chosen_color(tab) == "teal"
  (x, y) = chosen_spot(tab)
  tab.point_at(css("#ball"), x, y)
  tab.pointer_down()
  tab.pointer_up()
  expect place(tab) == ("Strip A 1 of 3", 2) and chosen_color(tab) == "teal"
  expect tab.has_text(css(".panel"), "a number on the ball to press its crossing")
}

test "the guide starts again if Undo brings back a ball with fewer strips" {
  tab = open_guide()
  for label in ["Design", "Dodecahedron", "Weave"] { tab.click(label) }
  for _ in 0..5 { tab.click("Next strip") }
  expect tab.texts(css(".panel h2"))[0] == "Strip F 6 of 6"
  tab.click("Undo")
  expect tab.texts(css(".panel h2"))[0] == "Strip A 1 of 3"
}

// Returns the guide's heading, and how far along the strip the pressed crossing is, from 1.
fn place(tab: BrowserTab) -> (Text, Int) {
  tab.click("Weave")
  pressed = pressed_buttons(tab)[0]
  index = tab.texts(css(".marks button")).find(pressed) else panic("it's one of them")
  (tab.texts(css(".panel h2"))[0], index + 1)
}

fn press_crossing(tab: BrowserTab, position: Int) {
  tab.click(tab.texts(css(".marks button"))[position - 1])
}

test "each recipe's place outlasts a reload and other choices, until it alone is started over" {
  set_time_limit(180s)
  tab = open_still()
  for label in ["Weave", "Next strip", "Next strip", "Next strip"] { tab.click(label) }
  press_crossing(tab, 5)
  for label in ["Design", "Takraw", "Weave", "Next strip"] { tab.click(label) }
  tab.reload()
  expect place(tab) == ("Strip B 2 of 6", 1)
  for label in ["Design", "Carnival", "Winter", "By length", "Print", "A3", "For colored paper"] {
    tab.click(label)
  }

  tab.type("Ball size", "200")
  tab.type("Strip width", "6000")
  expect place(tab) == ("Strip D 4 of 10", 5)
  expect place(open_still(tab.address(), browser: "friend")) == ("Strip A 1 of 10", 1)
  tab.click("Start over")
  expect place(tab) == ("Strip A 1 of 10", 1)
  tab.reload()
  expect place(tab) == ("Strip A 1 of 10", 1)
  for label in ["Design", "Takraw"] { tab.click(label) }
  expect place(tab) == ("Strip B 2 of 6", 1)
}

// Only the pressed crossing's label is this light, and it's here when it faces the eye.
fn faces_pressed_crossing(tab: BrowserTab) -> Bool {
  side = canvas_side(tab)
  color = tab.color_at(css("#ball"), 0.606 * side, 0.368 * side - 9.0)
  (color.r, color.g, color.b) == (0xff, 0xf8, 0xea)
}

test "the remembered crossing faces the eye after a reload, and when Undo brings its ball back" {
  set_time_limit(120s)
  tab = open_guide()
  for label in ["Next strip", "3 under A"] { tab.click(label) }
  tab.reload()
  expect place(tab) == ("Strip B 2 of 3", 3) and faces_pressed_crossing(tab)
  for label in ["Design", "Cube", "Weave"] { tab.click(label) }
  tab.press_in(css("#ball"), "left")
  expect not faces_pressed_crossing(tab)
  tab.click("Undo")
  expect faces_pressed_crossing(tab) and place(tab) == ("Strip B 2 of 3", 3)
}

// Takraw has six strips, and its crossing 2 isn't on strip B.
test "a place that can't be read, or that the ball doesn't have, is the start, and spoils no other" {
  set_time_limit(120s)
  tab = open_still("/?ball=dodecahedron")
  tab.store(:local, "place/tetrahedron", "1.3")
  for spoiled in [
    "6.1",
    "1.2",
    "1.31",
    "1.1.over",
    "1.1.sideways",
    "1.1.",
    "-1.1",
    "1",
    "",
    `{"strip":`,
    "{"9".repeat(30)}.1",
  ] {
    tab.store(:local, "place/dodecahedron", "1.1")
    expect place(tab) == ("Strip B 2 of 6", 1)
    tab.store(:local, "place/dodecahedron", spoiled)
    tab.reload()
    expect place(tab) == ("Strip A 1 of 6", 1)
  }

  tab.visit("/?ball=tetrahedron")
  expect place(tab) == ("Strip B 2 of 3", 3)
}

test "where nothing can be stored, the guide works and keeps each ball's place, with no complaint" {
  set_time_limit(120s)
  (tab, usual) = (open_guide(), open_still("/?ball=tetrahedron.100.25000", browser: "other"))
  tab.set_storage_full(true)
  for label in [
    "Weave", "Next strip", "3 under A", "Design", "Cube", "Weave", "Next strip", "Undo",
  ] {
    for opened in [tab, usual] { opened.click(label) }
  }

  expect place(tab) == ("Strip B 2 of 3", 3) and tab.screen() == usual.screen()
  expect tab.stored_keys(:local).is_empty()
  tab.set_storage_full(false)
  tab.click("Start over")
  expect place(tab) == ("Strip A 1 of 3", 1)
}

type Move = solid | undo | strip | crossing | start_over | reload

test "whatever is done in two tabs, each shows the place where its recipe was last left" {
  set_time_limit(300s)
  tabs = [open_still("/?ball=cube"), open_still("/?ball=cube")]
  var rng = random.new(each(1, 2)), model = Map<Text, (Int, Int)>()
  for _ in 0..30 {
    tab = tabs[rng.below(2)]
    tab.click("Weave")
    edit left = model.get_or_insert(caption(tab)[0], (0, 1))
    match Move.all[rng.below(Move.all.size)] {
      :solid => for label in ["Design", ["Cube", "Octahedron"][rng.below(2)]] { tab.click(label) }
      :undo => tab.press("ctrl+z")
      :reload => tab.reload()
      :strip => {
        tab.click(if left.0 < 3 { "Next strip" } else { "Previous strip" })
        left = (if left.0 < 3 { left.0 + 1 } else { 2 }, 1)
      }
      :crossing => {
        left.1 = 1 + rng.below(6)
        press_crossing(tab, left.1)
      }
      :start_over => {
        tab.click("Start over")
        left = (0, 1)
      }
    }

    for shown in tabs {
      (strip, position) = model.get(caption(shown)[0]) else (0, 1)
      expect place(shown) == ("Strip {strip_name(strip)} {strip + 1} of 4", position)
    }
  }
}

// Returns each pressed button, after the name of its piece.
fn pressed(tab: BrowserTab) -> Text {
  tab.texts(css(".run:has([aria-pressed='true']) strong, {pressed_button}")).join(": ")
}

test "where a strip crosses itself, only the button that was pressed is pressed, and it's kept" {
  set_time_limit(120s)
  tab = open_still("/?ball=prism.120.10000&paper=a4")
  tab.click("Weave")
  expect pressed(tab) == "A1: 1 over A"
  tab.click("3 under A")
  expect pressed(tab) == "A3: 3 under A"
  tab.reload()
  tab.click("Weave")
  expect pressed(tab) == "A3: 3 under A"
  for label in ["Print", "A5", "Curved", "Weave"] { tab.click(label) }
  expect pressed_buttons(tab) == ["3 under A"]
  tab.click("Start over")
  expect pressed(tab) == "A1: 1 over A"
}

// Whether the pressed button and the ball are both wholly in the window, and neither is covered.
fn shows_place(tab: BrowserTab, width: Int, height: Int) -> Bool {
  (button, ball) = (tab.bounding_box(css(pressed_button)), tab.bounding_box(css("#ball")))
  not [".stage", "header"].any(other => button.overlaps(tab.bounding_box(css(other))))
    and [button, ball].all(box => {
      0.0 <= box.x <= F64(width) - box.width and 0.0 <= box.y <= F64(height) - box.height
    })
}

test "Weave opens with the remembered button and the ball in view, on a desktop and a phone" {
  set_time_limit(120s)
  (width, height) = each((1280, 800), (360, 640))
  tab = open_still("/?ball=prism-trim-trim.200.10000&paper=a4")
  tab.resize(width, height)
  for label in ["Weave", "122 over A"] { tab.click(label) }
  tab.reload()

  // On a phone, a reload keeps the page scrolled, with the tabs out of reach.
  tab.scroll_by(css("#ball"), 0.0, -5000.0)
  tab.click("Weave")
  expect pressed(tab) == "A19: 122 over A" and shows_place(tab, width, height)
}

test "a place that was saved with only a number opens at the earlier crossing that has it" {
  set_time_limit(120s)
  (recipe, saved, heading, button) = each(
    ("prism-trim-trim", "0.122", "Strip A 1 of 1", "122 under A"),
    ("dodecahedron", "4.13", "Strip E 5 of 6", "13 under B"),
  )

  tab = open_still("/?ball={recipe}.200")
  tab.store(:local, "place/{recipe}", saved)
  tab.reload()
  expect place(tab).0 == heading and pressed_buttons(tab) == [button]
}

// Each of these balls has a strip that crosses itself.
test "any button is the only one pressed, and is brought back into view whatever the sheets are" {
  set_time_limit(300s)
  (recipe, width, height) =
    each(("prism-trim-trim", 1280, 800), ("prism-trim-trim", 360, 640), ("cube-swirl", 700, 400))
  tab = open_still("/?ball={recipe}.200")
  tab.resize(width, height)
  tab.click("Weave")
  var rng = random.new(u64(width))
  buttons = tab.texts(css(".marks button"))
  for _ in 0..5 {
    button = buttons[rng.below(buttons.size)]
    tab.click(button)
    paper = ["a5", "a4", "letter", "a3"][rng.below(4)]
    shape = ["straight", "curved"][rng.below(2)]
    tab.visit("/?ball={recipe}.{50 + rng.below(251)}&paper={paper}&strips={shape}")
    tab.click("Weave")
    expect pressed_buttons(tab) == [button] and shows_place(tab, width, height)
  }
}

test "strip AA comes after Z, and each strip opens at its first crossing" {
  set_time_limit(120s)
  tab = open_still("/?ball=dodecahedron-split.300.20000&paper=a4")
  tab.click("Weave")
  for _ in 0..26 { tab.click("Next strip") }
  expect place(tab).0 == "Strip AA 27 of 30" and pressed(tab) == "AA1: 115 over AB"
  expect tab.texts(css(".run strong")) == ["AA1", "AA2"]
  tab.click("116 over AB")
  expect pressed_buttons(tab) == ["116 over AB"]
  tab.click("Previous strip")
  expect place(tab).0 == "Strip Z 26 of 30" and pressed(tab) == "Z1: 63 under M"
  tab.click("Next strip")
  expect pressed(tab) == "AA1: 115 over AB"
}

// Returns the names and numbers in the guide's list, and then those on the first sheet.
fn listed_and_printed(tab: BrowserTab) -> (List<Text>, List<Text>) {
  tab.click("Print")
  printed = tab.texts(css(".sheet:first-child :is(.name, .crossing)"))
  tab.click("Weave")
  (tab.texts(css(".run :is(strong, button)")).map(text => Text(text.cut(' ').0)), printed)
}

test "the guide lists the printed pieces when they're curved, and keeps its place" {
  set_time_limit(120s)
  tab = open_still("/?ball=cube-trim.120.10000")
  for label in ["Weave", "8 under B"] { tab.click(label) }
  expect tab.texts(css(".run strong")) == ["A1", "A2", "A3"]
  for label in ["Print", "Curved"] { tab.click(label) }
  (listed, printed) = listed_and_printed(tab)
  expect listed == printed and pressed(tab) == "A1: 8 under B"
  expect listed.join(" ") == "A1 1 2 3 4 5 6 7 8 9 A2 10 11 12 13 14 15 16 17 18"
}

test "on A5 the guide lists the printed pieces, and keeps its place" {
  set_time_limit(120s)
  tab = open_still("/?ball=cube-trim.120.10000")
  for label in ["Weave", "8 under B", "Print", "A5"] { tab.click(label) }
  (listed, printed) = listed_and_printed(tab)
  expect tab.texts(css(".run strong")) == ["A1", "A2", "A3", "A4"]
  expect listed + ["B1"] == printed[..23] and pressed(tab) == "A2: 8 under B"
}
