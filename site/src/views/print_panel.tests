import random
import test_tabs { BrowserTab, css }
import ../support/page { caption, cut_list, nth_piece, open_still, pressed_buttons }

with test_tabs

// Returns the paper, the ink and the pieces' shape.
fn setup(tab: BrowserTab) -> List<Text> {
  tab.click("Print")
  tab.texts(css(".panel .segmented [aria-pressed='true']"))
}

fn copy_link(tab: BrowserTab) -> Text {
  tab.click("Copy link")
  "/?{(tab.copied() else "").cut('?').1 else ""}"
}

test "a link's guide lists the pieces that were printed, in a browser that remembers other paper" {
  set_time_limit(120s)
  tab = open_still()
  for label in ["Globe", "Print", "Letter", "For colored paper"] { tab.click(label) }
  address = copy_link(tab)
  phone = open_still(browser: "phone")
  for label in ["Print", "A3"] { phone.click(label) }
  phone.visit(address)
  phone.click("Weave")
  expect phone.texts(css(".run strong")) == ["A1", "A2", "A3", "A4"]
  expect [1, 2, 3, 4].map(n => phone.count(css(":nth-child({n} of .run) button"))) == [8, 8, 8, 6]
  expect setup(phone) == ["Letter", "For colored paper", "Straight"]
    and phone.is_visible("60 pieces to cut")
}

const papers = ["A5", "A4", "Letter", "A3"]

// Returns the guide's pieces, and each sheet's words, with its size and whether it takes ink.
fn handout(tab: BrowserTab) -> List<Text> {
  tab.click("Weave")
  listed = tab.texts(css(".run"))
  tab.click("Print")
  size = tab.attribute(css(".sheet:first-child"), "viewBox") else ""
  listed + tab.texts(css(".sheet text")) + [size, "{tab.count(css(".body[fill='#ffffffff']"))}"]
}

type Move = paper | ink | shape | seed | undo | reload | paper_and_back | paper_in_other_tab

test "whatever was done or is remembered, a link and a reload give the same sheets and pieces" {
  set_time_limit(300s)
  tab = open_still("/?ball=cube.165")
  (other_tab, phone) = (open_still("/?ball=cube"), open_still("/?ball=cube", browser: "phone"))
  for opened in [tab, other_tab, phone] { opened.click("Print") }
  var rng = random.new(each(1, 2)), moves: List<Move> = Move.all[..] + Move.all
  rng.shuffle(edit moves)
  for step, move in moves {
    match move {
      :paper => tab.click(papers[rng.below(papers.size)])
      :ink => tab.click(css("[aria-label='Ink'] [aria-pressed='false']"))
      :shape => tab.click(css("[aria-label='Shape of the pieces'] [aria-pressed='false']"))
      :seed => for label in ["Design", ["Tetrahedron", "Prism"][rng.below(2)]] { tab.click(label) }
      :undo => tab.press("ctrl+z")
      :reload => {
        before = handout(tab)
        tab.reload()
        expect handout(tab) == before
      }
      :paper_and_back => {
        tab.visit("{tab.address().cut('#').0}#{step}")
        tab.click(papers[rng.below(papers.size)])
        tab.back()
      }
      :paper_in_other_tab => other_tab.click(papers[rng.below(papers.size)])
    }

    phone.click(papers[rng.below(papers.size)])
    phone.visit(copy_link(tab))
    expect handout(phone) == handout(tab)
  }
}

test "a link with no paper that can be read gets the one last pressed, or else A4, and color" {
  set_time_limit(120s)
  address = "/?ball=icosahedron-trim.120.10000.festival.strip{each("", "&paper=a9&ink=gold")}"
  tab = open_still(address)
  expect setup(tab) == ["A4", "In color", "Straight"] and tab.is_visible("20 pieces to cut")
  tab.click("A3")
  tab.visit("/?ball=cube&paper=letter&ink=outline")
  expect setup(tab) == ["Letter", "For colored paper", "Straight"]
  tab.click("For colored paper")
  tab.visit(address)
  expect setup(tab) == ["A3", "In color", "Straight"] and tab.is_visible("10 pieces to cut")
}

test "pressing the paper that a link chose remembers it" {
  tab = open_still("/?ball=cube&paper=letter")
  for label in ["Print", "Letter"] { tab.click(label) }
  tab.visit("/?ball=prism")
  expect setup(tab) == ["Letter", "In color", "Straight"]
}

test "the paper and ink are no steps to undo, and outlast an idea, Undo, Redo and a reload" {
  tab = open_still()
  for label in ["Print", "A3", "For colored paper", "Design"] { tab.click(label) }
  expect tab.is_disabled("Undo")
  for label in ["Takraw", "Undo", "Redo", "Undo"] {
    tab.click(label)
    expect setup(tab) == ["A3", "For colored paper", "Straight"]
  }

  tab.reload()
  expect caption(tab)[0] == "Icosahedron, trim"
    and setup(tab) == ["A3", "For colored paper", "Straight"]
}

// Returns where each piece is on its sheet, and its line to cut.
fn cutting_lines(tab: BrowserTab) -> List<Text?> {
  range_of(tab.count(css(".sheet"))).flat_map(sheet => {
    range_of(tab.count(css(".sheet:nth-child({sheet}) .piece"))).flat_map(row => {
      piece = nth_piece(sheet, row)
      [tab.attribute(css(piece), "transform"), tab.attribute(css("{piece} .cut"), "points")]
    })
  })
}

fn range_of(count: Int) -> List<Int> { List.filled_by(count, i => Int(i) + 1) }

test "curved pieces are in the guide and the link, and outlast an idea, Undo and Redo" {
  set_time_limit(120s)
  tab = open_still("/?ball=cube-trim.120.10000")
  for label in ["Weave", "8 under B"] { tab.click(label) }
  expect tab.texts(css(".run strong")) == ["A1", "A2", "A3"]
  expect not copy_link(tab).contains("strips")
  for label in ["Print", "Curved"] { tab.click(label) }
  expect tab.is_disabled("Undo")
  (printed, lines) =
    (tab.texts(css(".sheet:first-child :is(.name, .crossing)")), cutting_lines(tab))
  tab.click("Weave")
  listed = tab.texts(css(".run :is(strong, button)")).map(text => Text(text.cut(' ').0))
  expect listed == printed
  expect listed.join(" ") == "A1 1 2 3 4 5 6 7 8 9 A2 10 11 12 13 14 15 16 17 18"
  expect pressed_buttons(tab) == ["8 under B"]

  address = copy_link(tab)
  expect address.ends_with("&ink=color&strips=curved")
  phone = open_still(address, browser: "phone")
  expect setup(phone) == ["A4", "In color", "Curved"] and cutting_lines(phone) == lines
  for label in ["Design", "Takraw", "Undo", "Redo", "Undo"] { phone.click(label) }
  expect setup(phone) == ["A4", "In color", "Curved"] and phone.is_visible("8 pieces to cut")
  for ending in ["", "&strips=wavy"] {
    phone.visit(address.replace("&strips=curved", ending))
    expect setup(phone) == ["A4", "In color", "Straight"] and phone.is_visible("12 pieces to cut")
    expect not phone.address().contains("strips")
  }
}

test "A5 comes before A4, is no step to undo, and outlasts an idea, Undo and Redo" {
  set_time_limit(120s)
  tab = open_still()
  for label in ["Takraw", "Print"] { tab.click(label) }
  expect tab.texts(css("[aria-label='Paper size'] button")) == ["A5", "A4", "Letter", "A3"]
  expect setup(tab)[0] == "A4" and tab.is_visible("12 pieces to cut")
  tab.click("A5")
  expect tab.is_visible("18 pieces to cut") and tab.is_visible("Print 5 sheets")
  expect cut_list(tab) == ["A", "B", "C", "D", "E", "F"].map(strip => "{strip} 10 408.4 mm 3")
  expect tab.count(css(":nth-child(4 of .mark)")) == 12
  expect tab.count(css(":nth-child(5 of .mark)")) == 0
  expect tab.address().contains("&paper=a5&") and copy_link(tab).contains("&paper=a5&")
  tab.click("Undo")
  expect setup(tab)[0] == "A5" and tab.is_disabled("Undo")
  for label in ["Redo", "Design", "Globe"] { tab.click(label) }
  expect setup(tab)[0] == "A5"
}

test "A5 is remembered once it's pressed, and a link's A5 wins over other paper" {
  set_time_limit(120s)
  (tab, phone) = (open_still(), open_still(browser: "phone"))
  for label in ["Print", "A5"] { tab.click(label) }
  for (ending, paper, count) in [("", "A5", 12), ("&paper=a4", "A4", 8), ("&paper=a6", "A5", 12)] {
    tab.visit("/?ball=cube.120.20000{ending}")
    expect setup(tab)[0] == paper and tab.is_visible("{count} pieces to cut")
  }

  for label in ["Print", "A3"] { phone.click(label) }
  phone.visit("/?ball=cube.120.20000&paper=a5")
  expect handout(phone) == handout(tab) and phone.is_visible("12 pieces to cut")
}

test "on A5 the guide lists the printed pieces, and keeps its place" {
  set_time_limit(120s)
  tab = open_still("/?ball=cube-trim.120.10000")
  for label in ["Weave", "8 under B", "Print", "A5"] { tab.click(label) }
  printed = tab.texts(css(".sheet:first-child :is(.name, .crossing)"))
  tab.click("Weave")
  expect tab.texts(css(".run strong")) == ["A1", "A2", "A3", "A4"]
  listed = tab.texts(css(".run :is(strong, button)")).map(text => Text(text.cut(' ').0))
  expect listed + ["B1"] == printed[..23]
  expect pressed_buttons(tab) == ["8 under B"]
}

test "a ball that's too large for A5 has no sheets, says why, and can be shrunk to fit" {
  set_time_limit(120s)
  tab = open_still("/?ball=tetrahedron.{each(230, 300)}.40000&paper=a5{each("", "&strips=curved")}")
  expect setup(tab)[0] == "A5" and tab.has_text(css(".sheets"), "too large for A5")
  expect tab.count(css(".sheet")) == 0 and tab.is_disabled("Print 0 sheets")
  expect not tab.has_text(css(".panel"), "to cut")
  tab.click("Shrink the ball to 229 mm")
  expect setup(tab)[0] == "A5" and tab.count(css(".too-large")) == 0
  expect tab.has_text(css(".panel"), "12 pieces to cut") and not tab.is_disabled("Print 6 sheets")
  tab.click("Undo")
  expect tab.count(css(".too-large")) == 1
  tab.click("A4")
  expect tab.count(css(".too-large")) == 0 and tab.is_visible("12 pieces to cut")
}

test "with a ball that's too large for A5, the guide keeps its place, and printing says why" {
  set_time_limit(120s)
  tab = open_still("/?ball=tetrahedron.300")
  for label in ["Weave", "Next strip", "3 under A", "Print", "A5", "Weave"] { tab.click(label) }
  expect tab.has_text(css(".panel"), "too large for A5") and tab.count(css(".run")) == 0
  expect tab.texts(css(".marks button")) == ["1 under A", "5 over C", "3 under A", "6 over C"]
  expect pressed_buttons(tab) == ["3 under A"]
  tab.click("Design")
  tab.set_printing(true)
  expect tab.is_visible(css(".too-large")) and tab.count(css(".sheet")) == 0
}

test "the four papers' buttons fit side by side on a phone" {
  tab = open_still("/?ball=cube")
  tab.resize(320, 740)
  tab.click("Print")
  buttons = tab.bounding_boxes(css("[aria-label='Paper size'] button"))
  expect buttons.size == 4
  expect buttons.all(box => box.y == buttons[0].y and 0.0 <= box.x and box.x + box.width <= 320.0)
  expect not tab.overflows_horizontally(css("[aria-label='Paper size']"))
}

test "the cut list can be sorted by length, and the sheets keep their order" {
  tab = open_still("/?ball=prism-carve.120.10000&paper=a4")
  tab.click("Print")
  short = ["A", "B", "C", "D", "E"].map(strip => "{strip} 8 321.7 mm 2")
  long = ["F", "G"].map(strip => "{strip} 10 360.0 mm 2")
  for presses, rows in [short + long, short + long, long + short, short + long] {
    if presses > 0 { tab.click("Length") }
    expect cut_list(tab) == rows
    expect tab.texts(css(".name")).join(" ") == "A1 A2 B1 B2 C1 C2 D1 D2 E1 E2 F1 F2 G1 G2"
  }
}
