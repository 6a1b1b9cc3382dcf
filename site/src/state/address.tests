import random
import test_tabs { BrowserTab, css, wait }
import ../support/page { caption, nth_piece, open_sheets, open_still, print_choices }

with test_tabs

fn copy_link(tab: BrowserTab) -> Text {
  tab.click("Copy link")
  "/?{(tab.copied() else "").cut('?').1 else ""}"
}

test "a design outlasts a reload, and its link opens it for a friend" {
  tab = open_still()
  tab.click("Prism")
  tab.click("Remove step 1")
  tab.type("Ball size", "80")
  wait(1s)
  tab.reload()
  expect caption(tab) == ["Prism", "1 strip · 15 crossings · 80 mm"]
  copied = copy_link(tab)
  expect (tab.copied() else "").starts_with("http")
  expect caption(open_still(copied)) == caption(tab)
}

test "a design outlasts going back to an address that differed only by a fragment" {
  tab = open_still("/?ball=cube")
  tab.visit("{tab.address()}#top")
  tab.click("Prism")
  tab.back()
  expect caption(tab)[0] == "Prism"
  tab.reload()
  expect caption(tab)[0] == "Prism"
}

type Move = seed | size | undo | redo | fragment | back | forward | reload

test "whatever a person does, the address and the copied link are of the ball that shows" {
  set_time_limit(180s)
  tab = open_still("/?ball=cube")
  var rng = random.new(each(1, 2)), entry = 0, last_entry = 0
  for step in 0..30 {
    match Move.all[rng.below(Move.all.size)] {
      :seed => tab.click(["Tetrahedron", "Cube", "Prism"][rng.below(3)])
      :size => tab.press_in("Ball size", "right")
      :undo => tab.press("ctrl+z")
      :redo => tab.press("ctrl+shift+z")
      :reload => tab.reload()
      :back if entry > 0 => {
        tab.back()
        entry -= 1
      }
      :forward if entry < last_entry => {
        tab.forward()
        entry += 1
      }
      else => {
        tab.visit("{tab.address().cut('#').0}#{step}")
        entry += 1
        last_entry = entry
      }
    }

    query = "?ball={caption(tab)[0].lower_ascii()}.{tab.value("Ball size")}."
    tab.click("Copy link")
    expect tab.address().contains(query) and (tab.copied() else "").contains(query)
  }
}

const papers = ["A5", "A4", "Letter", "A3"]

// Returns the guide's pieces, and each sheet's words, with its size and whether it takes ink.
fn handout(tab: BrowserTab) -> List<Text> {
  tab.click("Weave")
  listed = tab.texts(css(".run"))
  tab.click("Print")
  size = tab.attribute(css(".sheet:first-child"), "viewBox") else ""
  listed + tab.texts(css(".sheet text")) + [size, "{tab.count(css(".body[fill='#ffffffff']"))}"]
}

test "a link's guide lists the pieces that were printed, in a browser that remembers other paper" {
  set_time_limit(120s)
  tab = open_still()
  for label in ["Globe", "Print", "Letter", "For colored paper"] { tab.click(label) }
  address = copy_link(tab)
  phone = open_still(browser: "phone")
  for label in ["Print", "A3"] { phone.click(label) }
  phone.visit(address)
  phone.click("Weave")
  expect phone.texts(css(".run strong")) == ["A1", "A2", "A3", "A4"]
  expect [1, 2, 3, 4].map(n => phone.count(css(":nth-child({n} of .run) button"))) == [8, 8, 8, 6]
  expect print_choices(phone) == ["Letter", "For colored paper", "Straight"]
    and phone.is_visible("60 pieces to cut")
}

type Choice = paper | ink | shape | seed | undo | reload | paper_and_back | paper_in_other_tab

test "whatever was done or is remembered, a link and a reload give the same sheets and pieces" {
  set_time_limit(300s)
  tab = open_still("/?ball=cube.165")
  (other_tab, phone) = (open_still("/?ball=cube"), open_still("/?ball=cube", browser: "phone"))
  for opened in [tab, other_tab, phone] { opened.click("Print") }
  var rng = random.new(each(1, 2)), moves: List<Choice> = Choice.all[..] + Choice.all
  rng.shuffle(edit moves)
  for step, move in moves {
    match move {
      :paper => tab.click(papers[rng.below(papers.size)])
      :ink => tab.click(css("[aria-label='Ink'] [aria-pressed='false']"))
      :shape => tab.click(css("[aria-label='Shape of the pieces'] [aria-pressed='false']"))
      :seed => for label in ["Design", ["Tetrahedron", "Prism"][rng.below(2)]] { tab.click(label) }
      :undo => tab.press("ctrl+z")
      :reload => {
        before = handout(tab)
        tab.reload()
        expect handout(tab) == before
      }
      :paper_and_back => {
        tab.visit("{tab.address().cut('#').0}#{step}")
        tab.click(papers[rng.below(papers.size)])
        tab.back()
      }
      :paper_in_other_tab => other_tab.click(papers[rng.below(papers.size)])
    }

    phone.click(papers[rng.below(papers.size)])
    phone.visit(copy_link(tab))
    expect handout(phone) == handout(tab)
  }
}

test "a link with no paper that can be read gets the one last pressed, or else A4, and color" {
  set_time_limit(120s)
  address = "/?ball=icosahedron-trim.120.10000.festival.strip{each("", "&paper=a9&ink=gold")}"
  tab = open_still(address)
  expect print_choices(tab) == ["A4", "In color", "Straight"] and tab.is_visible("20 pieces to cut")
  tab.click("A3")
  tab.visit("/?ball=cube&paper=letter&ink=outline")
  expect print_choices(tab) == ["Letter", "For colored paper", "Straight"]
  tab.click("For colored paper")
  tab.visit(address)
  expect print_choices(tab) == ["A3", "In color", "Straight"] and tab.is_visible("10 pieces to cut")
}

test "A5 is remembered once it's pressed, and a link's A5 wins over other paper" {
  set_time_limit(120s)
  (tab, phone) = (open_still(), open_still(browser: "phone"))
  for label in ["Print", "A5"] { tab.click(label) }
  expect tab.address().contains("&paper=a5&") and copy_link(tab).contains("&paper=a5&")
  for (ending, paper, count) in [("", "A5", 12), ("&paper=a4", "A4", 8), ("&paper=a6", "A5", 12)] {
    tab.visit("/?ball=cube.120.20000{ending}")
    expect print_choices(tab)[0] == paper and tab.is_visible("{count} pieces to cut")
  }

  for label in ["Print", "A3"] { phone.click(label) }
  phone.visit("/?ball=cube.120.20000&paper=a5")
  expect handout(phone) == handout(tab) and phone.is_visible("12 pieces to cut")
}

// Returns where each piece is on its sheet, and its line to cut.
fn cutting_lines(tab: BrowserTab) -> List<Text?> {
  range_of(tab.count(css(".sheet"))).flat_map(sheet => {
    range_of(tab.count(css(".sheet:nth-child({sheet}) .piece"))).flat_map(row => {
      piece = nth_piece(sheet, row)
      [tab.attribute(css(piece), "transform"), tab.attribute(css("{piece} .cut"), "points")]
    })
  })
}

fn range_of(count: Int) -> List<Int> { List.filled_by(count, i => Int(i) + 1) }

test "a link only gives curved pieces if it asks for them, and then gives the same ones" {
  set_time_limit(120s)
  tab = open_sheets("cube-trim.120.10000")
  expect not copy_link(tab).contains("strips")
  tab.click("Curved")
  address = copy_link(tab)
  expect address.ends_with("&ink=color&strips=curved")
  phone = open_still(address, browser: "phone")
  expect print_choices(phone) == ["A4", "In color", "Curved"]
  expect cutting_lines(phone) == cutting_lines(tab) and phone.is_visible("8 pieces to cut")
  for ending in ["", "&strips=wavy"] {
    phone.visit(address.replace("&strips=curved", ending))
    expect print_choices(phone) == ["A4", "In color", "Straight"]
    expect phone.is_visible("12 pieces to cut") and not phone.address().contains("strips")
  }
}
