// Trials, and how they and notes go with the rest of the game.
import test_tabs { BrowserTab, css, open_tab }
import ./player {
  choose, file, flags, headings, is_listed_as, is_trying, note, notes_at, pages_in, smudge, solve,
  spare_letters, status, tally, write,
}

with test_tabs

test "a hint takes no notice of notes, and outlasts them and the beginning of a trial" {
  tab = open_tab("/")
  file(tab, 1, "red")
  note(tab, 1, 3, "V")
  tab.click("Hint")
  expect tab.is_visible("Which book has page 3?")
  note(tab, 1, 3, "N")
  tab.click("Try something")
  expect tab.is_visible("Which book has page 3?")
  for target in ["Go back", "Undo", "Keep", "Undo", "Redo", "Close the hint", "Hint"] {
    tab.click(target)
    expect tab.is_visible("Which book has page 3?") == (target != "Close the hint")
  }

  file(tab, 1, "red")
  solve(tab)
  expect tally(tab) == "You parted them with 1 hint."
}

test "a trial flags what differs, outlasts a reload, and goes back to where it began" {
  tab = open_tab("/")
  file(tab, 1, "red")
  write(tab, 1, 3, "L")
  write(tab, 2, 4, "I")
  tab.click("Try something")
  expect is_trying(tab) and flags(tab) == "" and not tab.is_visible("Try something")
  file(tab, 3, "red")
  tab.click("Spare O for column 4")
  tab.click("Take L back from page 1, letter 3")
  note(tab, 3, 3, "N")
  expect_mid_trial(tab)
  choose(tab, "Town", 1)
  expect not is_trying(tab)
  choose(tab, "Hamlet", 1)
  tab.reload()
  expect_mid_trial(tab)

  for is_again in [false, true] {
    if is_again {
      tab.click("Undo")
      expect_mid_trial(tab)
    }

    tab.click("Go back")
    expect pages_in(tab, "red") == "1" and headings(tab) == "WILI ENI LE WE LE LN"
    expect spare_letters(tab) == "LWEIUNVOU" and notes_at(tab, 3, 3) == "N"
    expect tab.count(css(".clashing, .flag")) == 0 and not is_trying(tab)
  }
}

fn expect_mid_trial(tab: BrowserTab) {
  expect is_trying(tab) and flags(tab) == "1:3 2:4 3"
  expect pages_in(tab, "red") == "1 3" and headings(tab) == "WII ENO LE WE LE LN"
  expect tab.texts(css(".cell.clashing")) == ["W", "L"] and notes_at(tab, 3, 3) == "N"
}

test "going back refunds no hint, and solving ends a trial without costing the star" {
  set_time_limit(120s)
  tab = open_tab("/")
  file(tab, 1, "red")
  tab.click("Try something")
  file(tab, 3, "red")
  tab.click("Hint")
  expect tab.is_visible("There’s a mistake on page 3.")
  tab.click("Go back")
  expect tab.count(css(".hint")) == 0
  file(tab, 1, "red")
  solve(tab)
  expect tally(tab) == "You parted them with 1 hint." and is_listed_as(tab, "Hamlet 1, solved")

  for target in ["Play it again", "Try something"] { tab.click(target) }
  solve(tab)
  for _ in 0..2 {
    expect tab.count(css(".tangle.apart")) == 1 and not is_trying(tab) and flags(tab) == ""
    expect is_listed_as(tab, "Hamlet 1, solved without hints")
    tab.reload()
  }

  tab.click("Play it again")
  expect not is_trying(tab)
}

test "one tab goes back from a trial that another began" {
  (first, second) = (open_tab("/"), open_tab("/"))
  file(first, 1, "red")
  first.click("Try something")
  file(first, 2, "blue")
  expect is_trying(second) and flags(second) == "2"
  note(second, 6, 4, "U")
  second.click("Go back")
  expect pages_in(first, "red") == "1" and pages_in(first, "blue") == ""
  expect notes_at(first, 6, 4) == "U" and not is_trying(first)
}

test "starting over clears notes and a trial, and Undo brings back those and a trial that was kept" {
  tab = open_tab("/")
  note(tab, 6, 4, "U")
  for target in ["Try something", "Start over"] { tab.click(target) }
  expect notes_at(tab, 6, 4) == "" and not is_trying(tab) and tab.is_disabled("Start over")
  tab.click("Undo")
  expect notes_at(tab, 6, 4) == "U" and is_trying(tab)
  file(tab, 1, "red")
  tab.click("Keep")
  expect pages_in(tab, "red") == "1" and flags(tab) == "" and not is_trying(tab)
  tab.click("Undo")
  expect is_trying(tab) and flags(tab) == "1"
}

test "a trial on a blank board is saved, and can be started over" {
  tab = open_tab("/")
  tab.click("Try something")
  tab.reload()
  expect is_trying(tab) and is_listed_as(tab, "Hamlet 1, begun")
  tab.click("Start over")
  expect not is_trying(tab) and is_listed_as(tab, "Hamlet 1, new")
}

test "a trial is begun, kept and gone back from by keys, which leave the focus on the board" {
  tab = open_tab("/")
  for key in "down - ) ( l ( ) ( shift+left v -".words() { tab.press(key) }
  expect headings(tab) == "WILI EN LE WE LE LN" and pages_in(tab, "red") == ""
  expect not is_trying(tab) and tab.is_focused(smudge(1, 3))
}

test "a trial's button hands the focus to the one that takes its place" {
  tab = open_tab("/")
  tab.press_in("Try something", "enter")
  expect tab.is_focused("Keep")
  tab.press_in(each("Keep", "Go back"), "enter")
  expect tab.is_focused("Try something")
}

test "a screen reader is told of a trial and its flags" {
  tab = open_tab("/")
  write(tab, 1, 3, "L")
  tab.click("Try something")
  tab.click(smudge(1, 3))
  file(tab, 2, "blue")
  expect status(tab) == "5 pages to file, 11 smudges to restore"
  expect tab.texts(css("[aria-live] .spoken-trial")) == ["A trial is open, with 2 changes flagged."]
  expect tab.name_of(smudge(1, 3)) == "Page 1, letter 3: smudged, changed in this trial"
  expect tab.name_of(smudge(2, 1)) == "Page 2, letter 1: smudged"
  expect tab.attribute("Page 2 in the red book", "aria-describedby") == "flag-1"
  expect tab.name_of(css("#flag-1")) == "Page 2’s book changed in this trial"
}
