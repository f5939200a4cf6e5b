// A notice can be read, and covers nothing that the player needs in order to go on.
import test_tabs { BrowserTab, css }
import ./player {
  choose, file, is_penciling, is_trying, open_phone, pages_in, says_unsaved, smudge,
}

with test_tabs

fn expect_clear_of(tab: BrowserTab, selector: Str) {
  needed = tab.bounding_boxes(css(selector))
  for notice in tab.bounding_boxes(css(".toast")) {
    expect not needed.any(it => it.overlaps(notice))
  }
}

test "on a phone, every control works while the notice that saves are failing shows" {
  set_time_limit(120s)
  tab = open_phone("hamlet-1", each((360, 640), (390, 700), (600, 900), (844, 390)))
  tab.set_storage_full(true)
  file(tab, 1, "red")
  expect_clear_of(tab, ".controls button")
  for target in ["Pencil", "Try something"] { tab.tap(target) }
  expect is_penciling(tab) and is_trying(tab)
  tab.tap("Go back")
  expect not is_trying(tab)
  tab.tap("Undo")
  expect is_trying(tab)
  tab.tap("Redo")
  expect not is_trying(tab)
  for target in ["Hint", "Tell me more"] { tab.tap(target) }
  expect tab.count(css(".verdict")) == 1
  tab.tap("Start over")
  expect pages_in(tab, "red") == "" and says_unsaved(tab)
}

test "the notices of an unknown puzzle and an unlisted letter cover no control, and no tray" {
  tab = open_phone("city-99", (390, 700))
  expect tab.has_text(css(".toasts"), "There’s no such puzzle")
  expect_clear_of(tab, ".controls button")
  choose(tab, "City", 2)
  tab.tap(smudge(7, 5))
  tab.press("z")
  expect tab.is_visible("There’s no Z below column 5.") and tab.count(css(".tray button")) > 0
  expect_clear_of(tab, ".controls button, .tray button")
}
