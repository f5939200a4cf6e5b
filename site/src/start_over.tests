// Start over gives another chance at the star.
import test_tabs { BrowserTab, css, open_tab }
import ./player {
  Answer, choose, file, finish, follow_hints, is_listed_as, is_trying, nearly_solve, note, pages_in,
  solve, status, tally,
}

with test_tabs

const no_hint = "You parted them without a single hint."
const one_hint = "You parted them with 1 hint."

fn is_blank(tab: BrowserTab) -> Bool {
  status(tab) == "6 pages to file, 11 smudges to restore"
    and tab.count(css(".note")) == 0
    and not is_trying(tab)
}

fn has_star(tab: BrowserTab) -> Bool { is_listed_as(tab, "Hamlet 1, solved without hints") }

test "a hint on a blank board can be started over, and then a solve earns the star" {
  tab = open_tab("/")
  expect tab.is_disabled("Start over")
  tab.click("Hint")
  expect tab.is_visible("Start at the top")
  tab.click("Close the hint")
  expect is_blank(tab) and not tab.is_disabled("Start over")
  tab.click("Start over")
  expect tab.is_disabled("Start over")
  solve(tab)
  expect tally(tab) == no_hint and has_star(tab)
}

test "starting over clears marks, notes, a trial and hints, and that outlasts a reload" {
  tab = open_tab("/")
  file(tab, 1, "red")
  follow_hints(tab, 1)
  expect pages_in(tab, "blue") == "3"
  note(tab, 6, 4, "U")
  for target in ["Try something", "Start over"] { tab.click(target) }
  expect is_blank(tab)
  tab.reload()
  expect is_blank(tab) and tab.is_disabled("Start over")
  solve(tab)
  expect tally(tab) == no_hint and has_star(tab)
}

test "hints that are taken after starting over count from 1" {
  tab = open_tab("/")
  follow_hints(tab, 3)
  tab.click("Start over")
  file(tab, 1, "red")
  follow_hints(tab, 1)
  finish(tab)
  expect tally(tab) == one_hint and is_listed_as(tab, "Hamlet 1, solved")
}

test "starting over puts away a hint even if no mark changes, and the same hint counts again" {
  tab = open_tab("/")
  if each(false, true) { note(tab, 6, 4, "U") }
  tab.click("Hint")
  expect tab.is_visible("Start at the top")
  tab.click("Start over")
  expect not tab.is_visible("Start at the top")
  tab.click("Hint")
  expect tab.is_visible("Start at the top") and tab.is_visible("Tell me more")
  finish(tab)
  expect tally(tab) == one_hint
}

test "emptying the board in another way leaves the count" {
  tab = open_tab("/")
  emptying = each("Page 1 in the red book", "Undo", "Go back")
  if emptying == "Go back" { tab.click("Try something") }
  file(tab, 1, "red")
  for target in ["Hint", "Close the hint", emptying] { tab.click(target) }
  expect is_blank(tab)
  solve(tab)
  expect tally(tab) == one_hint and is_listed_as(tab, "Hamlet 1, solved")
}

test "starting over leaves a star or a solved mark that was earned" {
  tab = open_tab("/")
  (hints, listed) = each((0, "Hamlet 1, solved without hints"), (1, "Hamlet 1, solved"))
  follow_hints(tab, hints)
  finish(tab)
  tab.click("Play it again")
  follow_hints(tab, 1)
  tab.click("Start over")
  expect is_listed_as(tab, listed)
  tab.reload()
  expect is_listed_as(tab, listed)
}

test "starting over leaves another puzzle's marks and hints" {
  tab = open_tab("/?puzzle=hamlet-2")
  follow_hints(tab, 1)
  choose(tab, "Hamlet", 1)
  follow_hints(tab, 1)
  tab.click("Start over")
  choose(tab, "Hamlet", 2)
  expect pages_in(tab, "red") == "1"
  finish(tab, answer: Answer { headings: "MUmA LaNa muNY wOvA LAni lANy", books: "rbrrbb" })
  expect tally(tab) == one_hint and is_listed_as(tab, "Hamlet 2, solved")
}

test "starting over reaches another tab, which can then earn the star" {
  set_time_limit(120s)
  (first, second) = (open_tab("/"), open_tab("/"))
  follow_hints(first, 2)
  expect not is_blank(second)
  first.click("Start over")
  expect is_blank(second)
  solve(second)
  expect tally(first) == no_hint and tally(second) == no_hint
}

test "undoing Start over brings back its hints, and that's saved" {
  tab = open_tab("/")
  follow_hints(tab, 3)
  left = status(tab)
  for target in ["Start over", "Undo"] { tab.click(target) }
  if each(false, true) { tab.reload() }
  expect status(tab) == left
  finish(tab)
  expect tally(tab) == "You parted them with 3 hints." and not has_star(tab)
}

test "Redo starts over again, and Undo and Redo count each hint with the marks that it gave" {
  // These follow three hints and Start over. "Hint" is followed to its mark, and "Peek" isn't.
  (presses, expected) = each(
    ("Undo Redo", no_hint),
    ("Undo Peek Redo", no_hint),
    ("Undo Peek Redo Undo", "You parted them with 4 hints."),
    ("Hint Undo", one_hint),
    ("Hint Undo Undo", "You parted them with 4 hints."),
    ("Hint Undo Undo Redo Redo", one_hint),
    ("Hint Undo Undo Redo Undo", "You parted them with 4 hints."),
  )
  tab = open_tab("/")
  follow_hints(tab, 3)
  tab.click("Start over")
  for press in presses.words() {
    match press {
      "Hint" => follow_hints(tab, 1)
      "Peek" => tab.click("Hint")
      else => tab.click(press)
    }
  }

  if each(false, true) { tab.reload() }
  finish(tab)
  expect tally(tab) == expected and has_star(tab) == (expected == no_hint)
}

test "the help says what earns a star, and that Start over gives another chance" {
  tab = open_tab("/")
  tab.click("How to play")
  words =
    "Solving a puzzle without a hint earns a star, and Start over gives you another chance at it"
  expect tab.has_text(css("dialog"), words)
}

test "starting over can be undone" {
  tab = open_tab("/")
  nearly_solve(tab)
  tab.click("Start over")
  expect status(tab) == "6 pages to file, 11 smudges to restore"
  tab.click("Undo")
  expect status(tab) == "1 smudge to restore"
}

test "starting over can still be undone after choosing the puzzle that's already open" {
  tab = open_tab("/")
  file(tab, 1, "red")
  tab.click("Start over")
  choose(tab, "Hamlet", 1)
  expect tab.address() == "/?puzzle=hamlet-1" and not tab.is_disabled("Undo")
  tab.click("Undo")
  expect pages_in(tab, "red") == "1"
}
