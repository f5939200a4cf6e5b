// The count of hints decides the star, and is in sight for as long as it isn't 0.
import test_tabs { css, open_tab }
import ./player {
  count_shown, file, follow_hints, is_listed_as, nearly_solve, open_window, solve, tally,
}

with test_tabs

test "the count shows when Undo brings a hint back, and a solve with none showing earns the star" {
  set_time_limit(120s)
  tab = open_tab("/")
  expect count_shown(tab) == ""
  tab.click("Hint")
  expect count_shown(tab) == "1 hint"
  tab.click("Start over")
  expect count_shown(tab) == ""
  file(tab, 1, "red")
  for expected in ["", "1 hint"] {
    tab.click("Undo")
    expect count_shown(tab) == expected
  }

  tab.click("Redo")
  expect count_shown(tab) == ""
  solve(tab)
  expect is_listed_as(tab, "Hamlet 1, solved without hints")
}

test "on a phone the count outlasts a reload, and goes when another tab starts over" {
  set_time_limit(120s)
  tab = open_window("city-2", (390, 700))
  follow_hints(tab, 12)
  tab.reload()
  for is_in_trial in [false, true] {
    if is_in_trial { tab.tap("Try something") }
    box = tab.bounding_box(css(".controls .hint-count"))
    expect count_shown(tab) == "12 hints" and box.y > 0.0 and box.y + box.height <= 700.0
  }

  other = open_tab("/?puzzle=city-2")
  expect count_shown(other) == "12 hints"
  other.click("Start over")
  expect count_shown(tab) == "" and count_shown(other) == ""
}

test "each hint is counted once, however often it's looked at" {
  tab = open_tab("/")
  tab.click("Hint")
  tab.click("Close the hint")
  tab.click("Hint")
  tab.click("Hint")
  tab.reload()
  nearly_solve(tab)
  for target in ["Hint", "Tell me more", "Write U"] { tab.click(target) }
  expect tally(tab) == "You parted them with 2 hints."
  tab.click(css("#choose"))
  expect tab.is_visible("Hamlet 1, solved")
}

test "playing again counts hints afresh" {
  tab = open_tab("/")
  tab.click("Hint")
  solve(tab)
  expect tally(tab) == "You parted them with 1 hint."
  tab.click("Play it again")
  solve(tab)
  expect tally(tab) == "You parted them without a single hint."
}
