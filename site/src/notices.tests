// A notice can be read, and covers nothing that the player needs in order to go on.
import test_tabs { BrowserTab, css }
import ./player {
  choose, file, follow_hints, is_penciling, is_trying, open_window, pages_in, says_unsaved, smudge,
}

with test_tabs

fn expect_clear_of(tab: BrowserTab, selector: Str) {
  needed = tab.bounding_boxes(css(selector))
  for notice in tab.bounding_boxes(css(".toast")) {
    expect not needed.any(it => it.overlaps(notice))
  }
}

test "on a phone, every control works while the notice that saves are failing shows" {
  set_time_limit(120s)
  tab = open_window("hamlet-1", each((360, 640), (390, 700), (600, 900), (844, 390)))
  tab.set_storage_full(true)
  file(tab, 1, "red")
  expect_clear_of(tab, ".controls button")
  for target in ["Pencil", "Try something"] { tab.tap(target) }
  expect is_penciling(tab) and is_trying(tab)
  tab.tap("Go back")
  expect not is_trying(tab)
  tab.tap("Undo")
  expect is_trying(tab)
  tab.tap("Redo")
  expect not is_trying(tab)
  for target in ["Hint", "Tell me more"] { tab.tap(target) }
  expect tab.count(css(".verdict")) == 1
  tab.tap("Start over")
  expect pages_in(tab, "red") == "" and says_unsaved(tab)
}

test "the notices of an unknown puzzle and an unlisted letter cover no control, and no tray" {
  tab = open_window("city-99", (390, 700))
  expect tab.has_text(css(".toasts"), "There’s no such puzzle")
  expect_clear_of(tab, ".controls button")
  choose(tab, "City", 2)
  tab.tap(smudge(7, 5))
  tab.press("z")
  expect tab.is_visible("There’s no Z below column 5.") and tab.count(css(".tray button")) > 0
  expect_clear_of(tab, ".controls button, .tray button")
}

test "on a phone, a notice leaves the masthead's buttons and their dialogs free" {
  set_time_limit(120s)
  tab = open_window("city-99", each((390, 700), (844, 390)))
  expect_clear_of(tab, "header button")
  for opener in ["How to play", css("#choose")] {
    tab.tap(opener)
    expect_clear_of(tab, "dialog")
    tab.tap("Close")
  }
}

// These are phones held each way, tablets, and windows on each side of where the layout changes.
const windows: List<(Int, Int)> = [
  (320, 568), (360, 640), (390, 700), (568, 320), (600, 900), (640, 400),
  (740, 360), (844, 390), (895, 700), (896, 700), (915, 412), (1280, 800),
]

// Every notice is whole and in the window, and lies over no control, no tray and no hint.
fn expect_all_clear(tab: BrowserTab, count: Int, size: (Int, Int)) {
  (list, notices) = (tab.bounding_box(css(".toasts")), tab.bounding_boxes(css(".toast")))
  expect notices.size == count and not tab.overflows_horizontally(css(".toast"))
  for at, box in notices {
    expect box.x >= 0.0 and box.x + box.width <= F64(size.0)
    expect box.y >= 0.0 and box.y + box.height <= min(F64(size.1), list.y + list.height + 0.5)
    expect not notices[..at].any(it => it.overlaps(box))
  }

  expect_clear_of(tab, ".controls, .tray, .hint")
}

// The most that can show is the three that stay, and three that go by themselves.
test "one notice or all at once, in any window, are clear of the controls, the tray and a hint" {
  set_time_limit(240s)
  size = windows[each(0..windows.size)]
  tab = open_window("city-2", size)
  follow_hints(tab, 3)
  for count in [1, 3, 6] {
    if count == 3 {
      tab.set_storage_full(false)
      tab.store(:unsent, "progress", (tab.stored(:unsent, "progress") else "") + "?")
      tab.visit("/?puzzle=city-99")
    }

    tab.set_storage_full(true)
    tab.press("(")
    tab.press_in(smudge(7, 5), "backspace")
    if count == 6 {
      for key in ["z", "x", "q", "j"] { tab.press(key) }
    }

    expect_all_clear(tab, count, size)
    for _ in 0..2 {
      tab.press("?")
      expect_all_clear(tab, count, size)
    }

    tab.tap(css(".hint .primary"))
  }
}
