import test_tabs { BrowserTab, css }
import ../support/page {
  bottom, boxes, cut_list, measured, open_sheets, open_still, print_on, right,
}

with test_tabs

data Printed { strip: Text, number: Int, level: Text, other: Text }

// Reads the marks as a person would, from text such as "A1 1 over B 2 under C".
fn read_marks(tab: BrowserTab) -> List<Printed> {
  var printed = List<Printed>(), strip = "", number = 0
  for text in tab.texts(css(".piece text")) {
    if text.to_int() is some(value) {
      number = value
    } else if text.cut(' ') is (level, some(other)) {
      printed.push(Printed { strip, number, level, other })
    } else {
      strip = text.first_bytes(1)
    }
  }

  printed
}

test "each number is printed once over and once under, and they alternate round each strip" {
  set_time_limit(120s)
  (code, count) = each(("icosahedron-trim", 90), ("prism.300", 15), ("cube-swirl.200", 60))
  tab = open_sheets(code)
  tab.click(each("In color", "For colored paper"))
  printed = read_marks(tab)
  expect printed.size == 2 * count
  for number in 1..=count {
    pair = printed.filter(mark => mark.number == number).sorted_by(mark => mark.level)
    expect pair.map(mark => mark.level) == ["over", "under"]
    expect pair[0].other == pair[1].strip and pair[1].other == pair[0].strip
  }

  for strip in Set.of(printed.map(mark => mark.strip)) {
    own = printed.filter(mark => mark.strip == strip)
    for i, mark in own { expect mark.level != own[(i + 1) % own.size].level }
  }

  shaded = tab.texts(css(".goes-under ~ .level"))
  expect shaded.size == count and shaded.all(text => text.starts_with("under"))
}

// Each ring of a 100 mm ball is 314.2 mm long, and is crossed squarely every 78.5 mm.
test "the browser's own Print command gets the sheets alone, at their true size" {
  tab = open_still("/?ball=tetrahedron.100.20000")
  tab.set_printing(true)
  expect not tab.is_visible("Copy link") and not tab.is_visible("Ball size")
  expect measured(tab, ".sheet") == ["0.0 0.0 297.0 210.0"]
  expect measured(tab, ".body")[..2] == ["20.0 24.0 157.1 20.0", "20.0 47.0 157.1 20.0"]
  expect measured(tab, ".goes-under")[0] == "127.8 24.0 20.0 20.0"
  expect measured(tab, ".ruler") == ["237.0 10.0 50.0 4.0"]
  tab.set_printing(false)
  expect tab.is_visible("Copy link")
    and tab.is_visible("Ball size")
    and tab.is_visible(css("#ball"))
}

test "strips are only split if they're too long for the paper, which is remembered" {
  tab = open_sheets("tetrahedron.82")
  expect tab.texts(css(".name")) == ["A1", "B1", "C1"]
  tab.click("Letter")
  tab.reload()
  tab.click("Print")
  expect tab.texts(css(".name")) == ["A1", "A2", "B1", "B2", "C1", "C2"]
  expect cut_list(tab) == ["A 4 257.6 mm 2", "B 4 257.6 mm 2", "C 4 257.6 mm 2"]
  expect tab.is_visible("6 pieces to cut") and tab.is_visible("Print 1 sheet")
}

test "for colored paper, each color has its own sheet, and the strips take no ink" {
  tab = open_sheets("tetrahedron.82")
  tab.click("For colored paper")
  expect tab.is_visible("Print 3 sheets") and tab.count(css(".body[fill='#ffffffff']")) == 3
  expect tab.attribute(css(".sheet:nth-child(2) .stock"), "fill") == "#f7b733ff"
}

test "narrow strips keep their numbers, and a notice isn't printed over them" {
  tab = open_sheets("tetrahedron.60.3000")
  expect tab.texts(css(".piece text")).join(" ") == "A1 1 2 3 4 B1 1 5 3 6 C1 6 4 5 2"
  expect tab.texts(css(".goes-under + text")).join(" ") == "2 4 1 3 6 5"
  tab.click("Copy link")
  expect tab.is_visible(css(".toast"))
  tab.set_printing(true)
  expect not tab.is_visible(css(".toast"))
}

test "strips are printed at the capped width, and not the one that was asked for" {
  tab = open_sheets("dodecahedron.50.20000")
  tab.set_printing(true)
  expect measured(tab, ".body")[..2] == ["20.0 24.0 157.1 8.0", "20.0 35.0 157.1 8.0"]
  expect tab.texts(css(".heading text"))[0]
    == "Dodecahedron · 50 mm ball · 8.0 mm strips · sheet 1 of 1"
}

test "the tightest bends print with every number, and each sheet says curved and too narrow" {
  set_time_limit(120s)
  tab = open_sheets("tetrahedron-fan-trim-trim-trim.300.40000&paper=letter&strips=curved")
  for level in ["over", "under"] {
    numbers = tab.texts(css(".mark:has(.goes-{level}) .crossing")).filter_map(text => text.to_int())
    expect numbers.sorted() == List.filled_by(486, i => Int(i) + 1)
  }

  (lines, count) = (tab.texts(css(".heading text")), tab.count(css(".sheet")))
  expect lines.count(line => line.contains(" · 2.4 mm curved strips · ")) == count
  expect lines.count(line => line == "Too narrow to cut and read.") == count
  expect tab.is_visible("Print {count} sheets") and lines[0].ends_with("sheet 1 of {count}")
}

test "curled strips make the same pieces for colored paper, with one color to a sheet" {
  set_time_limit(120s)
  tab = open_sheets("dodecahedron-trim-split.120.10000&strips=curved")
  names = tab.texts(css(".name"))
  expect names.size == 180 and tab.count(css(".sheet")) <= 5
  by_color = ["ee5a48", "f7b733", "2fb5a3", "f6ead2", "4f86d9", "c46bb8"].map(
    color => (color, tab.texts(css(".piece:has(.body[fill='#{color}ff']) .name")))
  )
  tab.click("For colored paper")
  expect tab.texts(css(".name")).sorted() == names.sorted()
  expect tab.count(css(".body[fill='#ffffffff']")) == 180
  for (color, own) in by_color {
    expect own.size == 30 and tab.texts(css(".sheet:has(.stock[fill='#{color}ff']) .name")) == own
  }
}

test "on A5, a strip is whole up to 180 mm" {
  tab = open_sheets("cube.57.10000&paper=a5")
  expect tab.texts(css(".name")) == ["A1", "B1", "C1", "D1"] and tab.is_visible("Print 1 sheet")
  expect cut_list(tab)[0] == "A 6 179.1 mm 1"
  tab.type("Ball size", "58")
  expect cut_list(tab)[0] == "A 6 182.2 mm 2"
  expect tab.count(css(".piece")) == 8 and tab.count(css(":nth-child(3 of .mark)")) == 8
  tab.click("A4")
  expect tab.texts(css(".name")) == ["A1", "B1", "C1", "D1"]
}

test "on A5, both shapes have whole strips, with each number once over and once under" {
  set_time_limit(120s)
  (shape, count) = each(("Straight", 16), ("Curved", 12))
  tab = open_sheets("cube-trim.120.10000&paper=a5")
  tab.click(shape)
  expect tab.count(css(".piece")) == count and tab.is_visible("{count} pieces to cut")
  expect cut_list(tab) == ["A", "B", "C", "D"].map(strip => "{strip} 18 556.7 mm {count / 4}")
  for level in ["over", "under"] {
    numbers = tab.texts(css(".mark:has(.goes-{level}) .crossing")).filter_map(text => text.to_int())
    expect numbers.sorted() == List.filled_by(36, i => Int(i) + 1)
  }
}

test "each paper has its true size, and everything is inside its margins with nothing overlapping" {
  set_time_limit(300s)
  tolerance = 0.02
  (paper, across, down) = each(
    ("A5", 210.0, 148.0),
    ("A4", 297.0, 210.0),
    ("Letter", 11.0 * 25.4, 8.5 * 25.4),
    ("A3", 420.0, 297.0),
  )

  // These have the widest strips, the longest heading, and that heading with a warning.
  (code, ink) = each(
    ("dodecahedron.300.40000", "In color"),
    ("tetrahedron-carve-carve-carve-carve-carve-carve.300.40000", "For colored paper"),
    ("tetrahedron-carve-carve-carve-carve-carve-carve.50", "For colored paper"),
  )

  tab = print_on(paper, code + each("", "&strips=curved"), ink: ink)
  sheets = boxes(tab, ".sheet")
  expect sheets.size > 1
  expect tab.count(css(".too-narrow")) == if code.ends_with(".50") { sheets.size } else { 0 }
  for i, sheet in sheets {
    expect sheet.width.is_near(across, tolerance) and sheet.height.is_near(down, tolerance)
    expect boxes(tab, ".sheet:nth-child({i + 1}) .ruler")[0].width.is_near(50.0, tolerance)
    parts = boxes(tab, ".sheet:nth-child({i + 1}) > g > :is(.cut, .stock, text:not(.name))")
    for j, part in parts {
      expect min(part.x - sheet.x, right(sheet) - right(part)) > 10.0 - tolerance
      expect min(part.y - sheet.y, bottom(sheet) - bottom(part)) > 10.0 - tolerance
      expect not parts[..j].any(other => other.overlaps(part))
    }
  }
}
