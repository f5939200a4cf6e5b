// A change is either saved, or the player is told that it isn't.
import test_tabs { css, open_tab, wait }
import ./player { file, pages_in, says_unsaved, solve, status, tally }

with test_tabs

test "each change that can't be saved brings the notice back" {
  tab = open_tab("/?puzzle=town-1")
  tab.set_storage_full(true)
  for page in [1, 2] {
    expect not says_unsaved(tab)
    file(tab, page, "red")
    expect says_unsaved(tab)
    tab.click("Dismiss")
  }
}

test "once there's room, the next change saves all of a puzzle's marks, and keeps another tab's" {
  first = open_tab("/?puzzle=town-1")
  first.set_storage_full(true)
  file(first, 1, "red")
  expect says_unsaved(first)
  first.click("Dismiss")
  file(first, 2, "red")
  first.set_storage_full(false)
  second = open_tab("/?puzzle=hamlet-1")
  file(second, 1, "blue")
  file(first, 3, "blue")
  for tab in [first, second] { tab.reload() }
  expect pages_in(first, "red") == "1 2" and pages_in(first, "blue") == "3"
  expect pages_in(second, "blue") == "1"
}

test "there's one notice however many changes fail, and it goes once they're saved" {
  tab = open_tab("/")
  tab.set_storage_full(true)
  solve(tab)
  wait(10m)
  expect says_unsaved(tab) and tab.count(css(".toast")) == 1
  tab.click("On to Hamlet 2")
  tab.set_storage_full(false)
  file(tab, 1, "red")
  expect not says_unsaved(tab)
  tab.reload()
  tab.click(css("#choose"))
  expect tab.is_visible("Hamlet 1, solved without hints") and tab.is_visible("Hamlet 2, begun")
}

test "another tab's marks win on the same puzzle, but a hint that wasn't saved still counts" {
  set_time_limit(120s)
  first = open_tab("/")
  first.set_storage_full(true)
  first.click("Hint")
  file(first, 1, "red")
  first.set_storage_full(false)
  file(open_tab("/"), 2, "red")
  file(first, 3, "red")
  first.reload()
  expect pages_in(first, "red") == "2 3"
  solve(first)
  expect tally(first) == "You parted them with 1 hint."
}

test "a Start over that couldn't be saved says so, and is saved with the next change" {
  tab = open_tab("/")
  tab.click("Hint")
  tab.set_storage_full(true)
  tab.click("Start over")
  expect says_unsaved(tab)
  file(open_tab("/?puzzle=town-1"), 1, "red")
  tab.set_storage_full(false)
  tab.click("Try something")
  tab.reload()
  solve(tab)
  expect tally(tab) == "You parted them without a single hint."
}

test "marks that weren't saved outlast making room by clearing the storage" {
  tab = open_tab("/")
  file(tab, 1, "red")
  tab.set_storage_full(true)
  file(tab, 4, "red")
  tab.set_storage_full(false)
  tab.store(:unsent, "progress", none, is_heard: each(true, false))
  file(tab, 5, "red")
  tab.reload()
  expect pages_in(tab, "red") == "1 4 5"
}

test "the game goes on if storage is damaged or full" {
  tab = open_tab("/")
  tab.store(each(:local, :unsent), "progress", "[not json")
  tab.reload()
  tab.set_storage_full(true)
  solve(tab)
  expect status(tab) == "Both books are in order."
}
