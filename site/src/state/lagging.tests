import random
import test_tabs { BrowserTab, css, wait }
import ../support/page { nth_piece, open_sheets }

with test_tabs

fn title(tab: BrowserTab) -> Text { tab.texts(css(".heading text"))[0] }

// Returns the sheets' words, the first line to cut, the button's count and the cut list.
fn printed(tab: BrowserTab) -> List<Text> {
  first = css("{nth_piece(1, 1)} > .cut")
  tab.texts(css(".sheet text, .panel .primary, tbody tr"))
    + ["points", "width", "height"].map(name => tab.attribute(first, name) else "")
}

fn loaded_afresh(tab: BrowserTab, shape: Str) -> List<Text> {
  size = "{tab.value("Ball size")}.{tab.value("Strip width")}"
  fresh = open_sheets("cube.{size}&strips={shape}")
  sheets = printed(fresh)
  fresh.close()
  sheets
}

// Holds a key for 20 repeats, and returns how many different sets of sheets it drew meanwhile.
fn hold(tab: BrowserTab, key: Str) -> Int {
  before = title(tab)
  var drawn = Set<Text>()
  tab.key_down(key)
  for _ in 0..20 {
    drawn.add(title(tab))
    wait(33ms)
    tab.key_repeat(key)
  }

  tab.key_up(key)
  drawn.count(shown => shown != before)
}

// Drawing can take far longer than the time between two repeats, so it mustn't be done for each.
test "whichever key is held, it draws at most two sets of sheets, and then the final ones" {
  set_time_limit(120s)
  shape = each("straight", "curved")
  tab = open_sheets("cube.150.10000&strips={shape}")
  slider = each("Ball size", "Strip width")
  for (control, key) in [(slider, "right"), (slider, "z"), ("Redo", "enter"), (slider, "left")] {
    before = tab.value(slider)
    tab.focus(control)
    if key == "z" { tab.key_down("ctrl") }
    expect hold(tab, key) <= 2
    if key == "z" { tab.key_up("ctrl") }
    wait(500ms)
    expect tab.value(slider) != before and printed(tab) == loaded_afresh(tab, shape)
  }
}

type Move = size | width | undo | redo | pause

test "however soon after a change it's printed or another tab is opened, the sheets are up to date" {
  set_time_limit(180s)
  shape = each("straight", "curved")
  tab = open_sheets("cube.150.10000&strips={shape}")
  var rng = random.new(1)
  for round in 0..12 {
    for _ in 0..4 {
      match Move.all[rng.below(Move.all.size)] {
        :size => tab.type("Ball size", "{100 + rng.below(201)}")
        :width => tab.type("Strip width", "{3000 + 100 * rng.below(100)}")
        :undo => tab.press("ctrl+z")
        :redo => tab.press("ctrl+shift+z")
        :pause => wait(150ms)
      }
    }

    expected = loaded_afresh(tab, shape)
    if round % 3 == 0 {
      for label in ["Design", "Print"] { tab.click(label) }
    } else {
      tab.set_printing(true)
      words = tab.texts(css(".sheet text"))
      expect not words.is_empty() and words == expected[..words.size]
      tab.set_printing(false)
    }

    expect printed(tab) == expected
  }
}

test "a slider's first move is drawn at once and the next waits, but presses of Undo don't" {
  tab = open_sheets("cube.150.10000")
  for size in ["160", "170"] {
    tab.type("Ball size", size)
    expect title(tab).contains("160 mm ball")
  }

  wait(500ms)
  expect title(tab).contains("170 mm ball")
  for (key, size) in [("ctrl+z", 160), ("ctrl+z", 150), ("ctrl+shift+z", 160)] {
    tab.press(key)
    expect title(tab).contains("{size} mm ball")
  }
}
