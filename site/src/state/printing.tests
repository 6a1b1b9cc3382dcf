import test_tabs
import ../support/page { caption, open_still, print_choices }

with test_tabs

test "the paper, ink and shape are no steps to undo, and outlast an idea, Undo, Redo and a reload" {
  set_time_limit(180s)
  (choices, query, count) = each(
    ("A3, For colored paper, Straight", "&paper=a3&ink=outline", 8),
    ("A4, In color, Curved", "&strips=curved", 8),
    ("A5, In color, Straight", "&paper=a5", 16),
  )

  is_from_link = each(false, true)
  tab = open_still("/?ball=cube-trim.120.10000{if is_from_link { query } else { "" }}")
  for label in ["Takraw", "Print"] { tab.click(label) }
  if not is_from_link {
    for label in choices.split_text(", ") { tab.click(label) }
  }

  // One Undo takes back Takraw, and leaves nothing more to undo.
  tab.click("Undo")
  expect print_choices(tab).join(", ") == choices and tab.is_disabled("Undo")
  for label in ["Redo", "Globe", "Undo", "Undo"] {
    tab.click("Design")
    tab.click(label)
    expect print_choices(tab).join(", ") == choices
  }

  expect tab.is_visible("{count} pieces to cut")
  tab.reload()
  expect caption(tab)[0] == "Cube, trim" and print_choices(tab).join(", ") == choices
}

test "pressing the paper that a link chose remembers it" {
  tab = open_still("/?ball=cube&paper=letter")
  for label in ["Print", "Letter"] { tab.click(label) }
  tab.visit("/?ball=prism")
  expect print_choices(tab) == ["Letter", "In color", "Straight"]
}
