// Opens the page for a test, and reads what it shows.
import test_tabs { BoundingBox, BrowserTab, TestColor, css, open_blank_tab }

const pixels_per_millimeter = 96.0 / 25.4

// The guide's button for the crossing where the weaver is.
pub const pressed_button = ".marks [aria-pressed='true']"

// With reduced motion, the ball is whole at once and doesn't spin.
pub fn open_still(address: Str = "/", browser: Str = "tab") -> BrowserTab {
  tab = open_blank_tab(browser: browser)
  tab.set_reduced_motion(true)
  tab.visit(address)
  tab
}

pub fn open_sheets(code: Str) -> BrowserTab {
  tab = open_still("/?ball={code}")
  tab.click("Print")
  tab
}

// Opens the sheets as they are while they print.
pub fn print_on(paper: Str, code: Str, ink: Str = "In color") -> BrowserTab {
  tab = open_sheets(code)
  tab.click(ink)
  tab.click(paper)
  tab.set_printing(true)
  tab
}

pub fn caption(tab: BrowserTab) -> List<Text> { tab.texts(css(".stage hgroup > *")) }

// Returns the side of the ball's canvas, in pixels.
pub fn canvas_side(tab: BrowserTab) -> F64 { tab.bounding_box(css("#ball")).width }

// Returns the colors along a line across the picture.
pub fn colors_across(tab: BrowserTab) -> List<TestColor> {
  side = canvas_side(tab)
  List.filled_by(7, i => tab.color_at(css("#ball"), side * (0.2 + 0.1 * F64(i)), side / 2.0))
}

pub fn pressed_buttons(tab: BrowserTab) -> List<Text> { tab.texts(css(pressed_button)) }

// Returns rows such as "A 4 257.6 mm 2", which are a strip, its marks, its length and its pieces.
pub fn cut_list(tab: BrowserTab) -> List<Text> { tab.texts(css("tbody tr:has(.dot)")) }

// Returns the selector for a piece on a sheet. Both count from 1.
pub fn nth_piece(sheet: Int, piece: Int) -> Text {
  ".sheet:nth-child({sheet}) > :nth-child({piece} of .piece)"
}

// Returns the box round each match, in millimeters.
pub fn boxes(tab: BrowserTab, selector: Str) -> List<BoundingBox> {
  if tab.count(css(selector)) == 0 { return [] }
  tab.bounding_boxes(css(selector)).map(box => BoundingBox {
    x: box.x / pixels_per_millimeter,
    y: box.y / pixels_per_millimeter,
    width: box.width / pixels_per_millimeter,
    height: box.height / pixels_per_millimeter,
  })
}

// Writes out the left, top, width and height of each of those boxes.
pub fn measured(tab: BrowserTab, selector: Str) -> List<Text> {
  boxes(tab, selector).map(box => {
    [box.x, box.y, box.width, box.height].map(length => length.to_fixed(1)).join(" ")
  })
}

pub fn right(box: BoundingBox) -> F64 { box.x + box.width }
pub fn bottom(box: BoundingBox) -> F64 { box.y + box.height }

// Returns the numbers in an attribute such as `points` or `transform`.
pub fn numbers_in(tab: BrowserTab, selector: Str, name: Str) -> List<F64> {
  text = tab.attribute(css(selector), name) else panic("it has this attribute")
  spaced = text.replace(",", " ").replace("(", " ").replace(")", " ")
  spaced.words().list().filter_map(word => word.to_float())
}

// Opens Print, and returns the paper, the ink and the pieces' shape.
pub fn print_choices(tab: BrowserTab) -> List<Text> {
  tab.click("Print")
  tab.texts(css(".panel .segmented [aria-pressed='true']"))
}
