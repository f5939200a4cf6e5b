// Undo and Redo. What they do with a Start over is in start_over.tests.
import test_tabs { css, open_tab }
import ./player { choose, file, headings, pages_in, smudge, solve, write }

with test_tabs

test "moves are undone and redone in order, and a new move ends the redoing" {
  tab = open_tab("/")
  expect tab.is_disabled("Undo") and tab.is_disabled("Start over")
  file(tab, 1, "red")
  write(tab, 1, 3, "V")
  tab.click("Undo")
  expect headings(tab) == "WII EN LE WE LE LN" and pages_in(tab, "red") == "1"
  tab.click("Redo")
  expect headings(tab) == "WIVI EN LE WE LE LN"
  tab.click("Undo")
  file(tab, 2, "blue")
  expect tab.is_disabled("Redo")
  tab.click("Undo")
  tab.reload()
  expect pages_in(tab, "red") == "1" and pages_in(tab, "blue") == ""
}

test "writing a letter over its twin isn't a move, so it leaves Undo and Redo alone" {
  tab = open_tab("/?puzzle=city-1")
  second_v = css(".rack:first-child .tile:last-child")
  tab.press_in(smudge(2, 1), "v")
  file(tab, 1, "red")
  for target in ["Undo", second_v] { tab.click(target) }
  expect headings(tab).starts_with("NUD VASON") and not tab.is_disabled("Redo")
  tab.click("Undo")
  expect headings(tab).starts_with("NUD ASON")
}

test "undo doesn't reach into another puzzle, a finished attempt or another tab's work" {
  tab = open_tab("/?puzzle=town-1")
  file(tab, 1, "red")
  choose(tab, "Hamlet", 1)
  expect tab.is_disabled("Undo")
  solve(tab)
  tab.click("Play it again")
  expect tab.is_disabled("Undo")
  file(tab, 1, "red")
  file(open_tab("/?puzzle=hamlet-1"), 2, "blue")
  expect tab.is_disabled("Undo")
}
