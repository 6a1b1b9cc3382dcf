import test_tabs { BrowserTab, css }
import ../support/page { measured, nth_piece, open_sheets }

with test_tabs

fn type_size(tab: BrowserTab, line: Str) -> F64 {
  size = tab.attribute(css(".sheet:first-child .heading {line}"), "font-size")
  size?.to_float() else panic("each line of a heading has a size")
}

test "every sheet warns of strips under 3 mm, with no piece moved, and none does at 3 mm" {
  set_time_limit(120s)
  tab = open_sheets("dodecahedron-fan-trim.50.10000")
  tab.click(each("In color", "For colored paper"))
  expect tab.texts(css("output")) == ["50 mm", "2.3 mm"]
  tab.set_printing(true)
  warnings = tab.texts(css(".heading text")).count(text => text == "Too narrow to cut and read.")
  expect warnings == tab.count(css(".sheet"))
  expect type_size(tab, ".too-narrow") >= type_size(tab, "text:nth-child(2)")
  expect measured(tab, ".body")[0].starts_with("20.0 24.0 ")
  tab.set_printing(false)
  tab.click("Enlarge the ball to 64 mm")
  expect tab.texts(css("output")) == ["64 mm", "3.0 mm"]
  expect not tab.has_text(css(".sheet"), "Too narrow")
}

test "each A5 heading has all of A4's words, in the same type, and leaves the pieces as much room" {
  set_time_limit(120s)
  tab = open_sheets("tetrahedron{"-carve".repeat(6)}.50.10000&ink=outline&strips=curved")
  title = "Tetrahedron{", carve".repeat(6)} · 50 mm ball · 1.7 mm curved strips"
  instructions = tab.texts(css(".heading text"))[1]
  tab.click("A5")
  count = tab.count(css(".sheet"))
  for number in 1..=count {
    expect tab.texts(css(".sheet:nth-child({number}) > g:not(.piece) text")) == [
      "{title} · sheet {number} of {count}",
      instructions,
      "Too narrow to cut and read.",
      "This should measure 50 mm",
      "Paper color",
    ]
  }

  sizes = [("3.3", count), ("3", count), ("2.8", 3 * count)]
  for (size, lines) in sizes {
    expect tab.count(css(".sheet > g:not(.piece) text[font-size='{size}']")) == lines
  }

  expect tab.attribute(css(nth_piece(1, 1)), "transform") == "translate(10 24)"
}
