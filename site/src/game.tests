import test_tabs { css, open_blank_tab, open_tab }
import ./player {
  choose, file, headings, nearly_solve, pages_in, smudge, solve, status, tally, title, write,
}

with test_tabs

test "a puzzle is chosen by its size and number, and gets an address" {
  tab = open_tab("/")
  choose(tab, "Village", 4)
  expect title(tab) == "Village 4" and tab.address() == "/?puzzle=village-4"
  expect headings(tab) == "TOOW TR IY OMN VE TRE EV SE"
  expect tab.count(css("dialog")) == 0
  tab.click(css("#choose"))
  expect tab.texts(css(".key[aria-current=true]")) == ["4"]
}

test "an address opens its puzzle, and a bad one opens the first" {
  expect title(open_tab("/?puzzle=city-24")) == "City 24"
  expect title(open_tab("/?puzzle=city-25", browser: "other")) == "Hamlet 1"
}

test "a pick and a hint on a large puzzle don't follow to a small one" {
  tab = open_tab("/?puzzle=city-1")
  tab.click("Hint")
  tab.click(smudge(12, 6))
  choose(tab, "Hamlet", 1)
  expect tab.count(css(".hint, [aria-pressed=true]")) == 0
  expect status(tab) == "6 pages to file, 11 smudges to restore"
}

test "a solved puzzle leads on to the next" {
  tab = open_tab("/")
  solve(tab)
  tab.click("On to Hamlet 2")
  expect headings(tab) == "MUA LN NY OA LA AN" and tab.count(css(".apart")) == 0
}

test "marks outlast a reload and a visit to another puzzle" {
  tab = open_tab("/")
  file(tab, 2, "blue")
  write(tab, 1, 3, "V")
  tab.reload()
  choose(tab, "Town", 2)
  expect pages_in(tab, "blue") == ""
  choose(tab, "Hamlet", 1)
  expect headings(tab) == "WIVI EN LE WE LE LN" and pages_in(tab, "blue") == "2"
}

// A browser that's killed can forget its latest writes to :local. A test can't kill one, so this
// does the forgetting for it.
test "marks and stars outlast a browser that's killed" {
  tab = open_tab("/")
  solve(tab)
  tab.click("On to Hamlet 2")
  file(tab, 3, "red")
  tab.store(:local, "progress", none, is_heard: false)
  tab.reload()
  expect title(tab) == "Hamlet 2" and pages_in(tab, "red") == "3"
  tab.click(css("#choose"))
  expect tab.is_visible("Hamlet 1, solved without hints")
}

test "what the first releases saved is taken over, along with the puzzles that aren't open" {
  tab = open_blank_tab()
  attempts = `{"hamlet-1":{"pages":["rWIVI"]},"town-2":{"pages":["b"],"best":"unaided"}}`
  tab.store(:local, "progress", "\{\"latest\":\"town-2\",\"attempts\":{attempts}}")
  tab.visit("/")
  expect title(tab) == "Town 2" and pages_in(tab, "blue") == "1"
  file(tab, 2, "blue")
  tab.reload()
  expect pages_in(tab, "blue") == "1 2"

  tab.store(:local, "progress", none)
  tab.reload()
  choose(tab, "Hamlet", 1)
  expect headings(tab) == "WIVI EN LE WE LE LN" and pages_in(tab, "red") == "1"
  tab.click(css("#choose"))
  tab.click("Town")
  expect tab.is_visible("Town 2, solved without hints")
}

test "a plain address goes back to the latest puzzle" {
  choose(open_tab("/"), "Town", 2)
  expect title(open_tab("/")) == "Town 2"
}

test "the keypad shows what's begun and solved, and stars a solve without hints" {
  tab = open_tab("/?puzzle=hamlet-3")
  file(tab, 1, "red")
  choose(tab, "Hamlet", 2)
  choose(tab, "Hamlet", 1)
  solve(tab)
  expect tally(tab) == "You parted them without a single hint."
  tab.click("Play it again")
  tab.click(css("#choose"))
  for label in ["Hamlet 1, solved without hints", "Hamlet 2, new", "Hamlet 3, begun"] {
    expect tab.is_visible(label)
  }

  expect tab.has_text(css(".legend"), "1 of 24 solved")
  tab.click("City")
  expect tab.texts(css(".legend"))[0].starts_with("0 of 24")
}

test "each hint is counted once, however often it's looked at" {
  tab = open_tab("/")
  tab.click("Hint")
  tab.click("Close the hint")
  tab.click("Hint")
  tab.click("Hint")
  tab.reload()
  nearly_solve(tab)
  for target in ["Hint", "Tell me more", "Write U"] { tab.click(target) }
  expect tally(tab) == "You parted them with 2 hints."
  tab.click(css("#choose"))
  expect tab.is_visible("Hamlet 1, solved")
}

test "playing again counts hints afresh" {
  tab = open_tab("/")
  tab.click("Hint")
  solve(tab)
  expect tally(tab) == "You parted them with 1 hint."
  tab.click("Play it again")
  solve(tab)
  expect tally(tab) == "You parted them without a single hint."
}

test "two tabs share one puzzle's marks, and leave each other's puzzles alone" {
  first = open_tab("/?puzzle=hamlet-1")
  second = open_tab("/?puzzle=hamlet-1")
  third = open_tab("/?puzzle=town-1")
  third.click("Hint")
  file(first, 1, "red")
  file(second, 4, "red")
  expect pages_in(first, "red") == "1 4" and pages_in(second, "red") == "1 4"
  expect pages_in(third, "red") == "" and third.count(css(".hint")) == 1
}

test "a tab that missed another's save doesn't erase it by opening that puzzle" {
  tab = open_tab("/?puzzle=town-1")
  theirs = `{"latest":"hamlet-1","attempts":{"hamlet-1":{"pages":["rWIVI"]}}}`
  tab.store(:unsent, "progress", theirs, is_heard: false)
  choose(tab, "Hamlet", 1)
  tab.reload()
  expect headings(tab) == "WIVI EN LE WE LE LN" and pages_in(tab, "red") == "1"
}

test "the game goes on if storage is damaged or full" {
  tab = open_tab("/")
  tab.store(each(:local, :unsent), "progress", "[not json")
  tab.reload()
  tab.set_storage_full(true)
  solve(tab)
  expect status(tab) == "Both books are in order."
}

test "moves are undone and redone in order, and a new move ends the redoing" {
  tab = open_tab("/")
  expect tab.is_disabled("Undo") and tab.is_disabled("Start over")
  file(tab, 1, "red")
  write(tab, 1, 3, "V")
  tab.click("Undo")
  expect headings(tab) == "WII EN LE WE LE LN" and pages_in(tab, "red") == "1"
  tab.click("Redo")
  expect headings(tab) == "WIVI EN LE WE LE LN"
  tab.click("Undo")
  file(tab, 2, "blue")
  expect tab.is_disabled("Redo")
  tab.click("Undo")
  tab.reload()
  expect pages_in(tab, "red") == "1" and pages_in(tab, "blue") == ""
}

test "writing a letter over its twin isn't a move, so it leaves Undo and Redo alone" {
  tab = open_tab("/?puzzle=city-1")
  second_v = css(".rack:first-child .tile:last-child")
  tab.press_in(smudge(2, 1), "v")
  file(tab, 1, "red")
  for target in ["Undo", second_v] { tab.click(target) }
  expect headings(tab).starts_with("NUD VASON") and not tab.is_disabled("Redo")
  tab.click("Undo")
  expect headings(tab).starts_with("NUD ASON")
}

test "starting over can be undone" {
  tab = open_tab("/")
  nearly_solve(tab)
  tab.click("Start over")
  expect status(tab) == "6 pages to file, 11 smudges to restore"
  tab.click("Undo")
  expect status(tab) == "1 smudge to restore"
}

test "starting over can still be undone after choosing the puzzle that's already open" {
  tab = open_tab("/")
  file(tab, 1, "red")
  tab.click("Start over")
  choose(tab, "Hamlet", 1)
  expect tab.address() == "/?puzzle=hamlet-1" and not tab.is_disabled("Undo")
  tab.click("Undo")
  expect pages_in(tab, "red") == "1"
}

test "undo doesn't reach into another puzzle, a finished attempt or another tab's work" {
  tab = open_tab("/?puzzle=town-1")
  file(tab, 1, "red")
  choose(tab, "Hamlet", 1)
  expect tab.is_disabled("Undo")
  solve(tab)
  tab.click("Play it again")
  expect tab.is_disabled("Undo")
  file(tab, 1, "red")
  file(open_tab("/?puzzle=hamlet-1"), 2, "blue")
  expect tab.is_disabled("Undo")
}
