import test_tabs { css, open_tab }
import ./player { choose, headings, smudge, solve, status, title }

with test_tabs

test "a puzzle is chosen by its size and number, and gets an address" {
  tab = open_tab("/")
  choose(tab, "Village", 4)
  expect title(tab) == "Village 4" and tab.address() == "/?puzzle=village-4"
  expect headings(tab) == "TOOW TR IY OMN VE TRE EV SE"
  expect tab.count(css("dialog")) == 0
}

test "an address opens its puzzle, and a bad one opens the first" {
  expect title(open_tab("/?puzzle=city-24")) == "City 24"
  expect title(open_tab("/?puzzle=city-25", browser: "other")) == "Hamlet 1"
}

test "a pick and a hint on a large puzzle don't follow to a small one" {
  tab = open_tab("/?puzzle=city-1")
  tab.click("Hint")
  tab.click(smudge(12, 6))
  choose(tab, "Hamlet", 1)
  expect tab.count(css(".hint, [aria-pressed=true]")) == 0
  expect status(tab) == "6 pages to file, 11 smudges to restore"
}

test "a solved puzzle leads on to the next" {
  tab = open_tab("/")
  solve(tab)
  tab.click("On to Hamlet 2")
  expect headings(tab) == "MUA LN NY OA LA AN" and tab.count(css(".apart")) == 0
}
