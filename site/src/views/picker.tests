// Choosing a puzzle, and what the list says of each one.
import test_tabs { css, open_tab }
import ../player { choose, file, headings, smudge, solve, status, tally, title }

with test_tabs

test "a puzzle is chosen by its size and number, and gets an address" {
  tab = open_tab("/")
  choose(tab, "Village", 4)
  expect title(tab) == "Village 4" and tab.address() == "/?puzzle=village-4"
  expect headings(tab) == "TOOW TR IY OMN VE TRE EV SE"
  expect tab.count(css("dialog")) == 0
  tab.click(css("#choose"))
  expect tab.texts(css(".key[aria-current=true]")) == ["4"]
}

test "a pick and a hint on a large puzzle don't follow to a small one" {
  tab = open_tab("/?puzzle=city-1")
  tab.click("Hint")
  tab.click(smudge(12, 6))
  choose(tab, "Hamlet", 1)
  expect tab.count(css(".hint, [aria-pressed=true]")) == 0
  expect status(tab) == "6 pages to file, 11 smudges to restore"
}

test "the keypad shows what's begun and solved, and stars a solve without hints" {
  tab = open_tab("/?puzzle=hamlet-3")
  file(tab, 1, "red")
  choose(tab, "Hamlet", 2)
  choose(tab, "Hamlet", 1)
  solve(tab)
  expect tally(tab) == "You parted them without a single hint."
  tab.click("Play it again")
  tab.click(css("#choose"))
  for label in ["Hamlet 1, solved without hints", "Hamlet 2, new", "Hamlet 3, begun"] {
    expect tab.is_visible(label)
  }

  expect tab.has_text(css(".legend"), "1 of 24 solved")
  tab.click("City")
  expect tab.texts(css(".legend"))[0].starts_with("0 of 24")
}
