// A change is either saved, or the player is told that it isn't.
import test_tabs { open_tab }
import ./player { file, pages_in, says_unsaved }

with test_tabs

test "each change that can't be saved brings the notice back" {
  tab = open_tab("/?puzzle=town-1")
  tab.set_storage_full(true)
  for page in [1, 2] {
    expect not says_unsaved(tab)
    file(tab, page, "red")
    expect says_unsaved(tab)
    tab.click("Dismiss")
  }
}

test "once there's room, the next change saves all of a puzzle's marks, and keeps another tab's" {
  first = open_tab("/?puzzle=town-1")
  first.set_storage_full(true)
  file(first, 1, "red")
  expect says_unsaved(first)
  first.click("Dismiss")
  file(first, 2, "red")
  first.set_storage_full(false)
  second = open_tab("/?puzzle=hamlet-1")
  file(second, 1, "blue")
  file(first, 3, "blue")
  for tab in [first, second] { tab.reload() }
  expect pages_in(first, "red") == "1 2" and pages_in(first, "blue") == "3"
  expect pages_in(second, "blue") == "1"
}
