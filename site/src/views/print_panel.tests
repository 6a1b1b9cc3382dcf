import test_tabs { BrowserTab, css }
import ../app { open_still }

with test_tabs

// Returns the paper and the ink.
fn setup(tab: BrowserTab) -> List<Text> {
  tab.click("Print")
  tab.texts(css(".panel .segmented [aria-pressed='true']"))
}

fn copy_link(tab: BrowserTab) -> Text {
  tab.click("Copy link")
  "/?{(tab.copied() else "").cut('?').1 else ""}"
}

test "a link's guide lists the pieces that were printed, in a browser that remembers other paper" {
  set_time_limit(120s)
  tab = open_still()
  for label in ["Globe", "Print", "Letter", "For colored paper"] { tab.click(label) }
  address = copy_link(tab)
  phone = open_still(browser: "phone")
  for label in ["Print", "A3"] { phone.click(label) }
  phone.visit(address)
  phone.click("Weave")
  expect phone.texts(css(".run strong")) == ["A1", "A2", "A3", "A4"]
  expect [1, 2, 3, 4].map(n => phone.count(css(":nth-child({n} of .run) button"))) == [8, 8, 8, 6]
  expect setup(phone) == ["Letter", "For colored paper"] and phone.is_visible("60 pieces to cut")
}
