// The address always names the open puzzle.
import test_tabs { BrowserTab, css, open_tab }
import ./player {
  choose, count_shown, file, follow_hints, headings, is_penciling, solve, tally, title,
}

with test_tabs

fn says_no_such_puzzle(tab: BrowserTab) -> Bool {
  tab.has_text(css(".toasts"), "There’s no such puzzle")
}

test "a reload keeps the puzzle that the plain address led to, and a bad address is reported" {
  file(open_tab("/?puzzle=town-1"), 1, "red")
  plain = open_tab("/")
  file(open_tab("/?puzzle=city-2"), 1, "red")
  plain.reload()
  expect title(plain) == "Town 1" and plain.address() == "/?puzzle=town-1"

  lost = open_tab("/?puzzle=town-99")
  expect says_no_such_puzzle(lost)
  expect title(lost) == "City 2" and lost.address() == "/?puzzle=city-2"
}

test "any address becomes that of the puzzle that it opens, and adds no step to Back" {
  (address, slug, is_bad) = each(
    ("/", "town-1", false),
    ("/?from=friend", "town-1", false),
    ("/?puzzle=city-24", "city-24", false),
    ("/?puzzle=city-02", "city-2", false),
    ("/?puzzle=city-25", "town-1", true),
    ("/?puzzle=moon", "town-1", true),
    ("/?puzzle=", "town-1", true),
  )
  file(open_tab("/?puzzle=town-1"), 1, "red")
  tab = open_tab("/?puzzle=village-3")
  tab.visit(address)
  expect tab.address() == "/?puzzle={slug}" and title(tab).lower_ascii() == slug.replace("-", " ")
  expect says_no_such_puzzle(tab) == is_bad
  tab.back()
  expect tab.address() == "/?puzzle=village-3" and title(tab) == "Village 3"
}

test "the address still names the open puzzle after going Back over a fragment" {
  tab = open_tab("/?puzzle=town-1")
  tab.visit("/?puzzle=town-1#top")
  choose(tab, "Hamlet", 2)
  tab.back()
  expect tab.address() == "/?puzzle=hamlet-2" and title(tab) == "Hamlet 2"
}

test "a solved puzzle leads on to the next" {
  tab = open_tab("/")
  solve(tab)
  tab.click("On to Hamlet 2")
  expect headings(tab) == "MUA LN NY OA LA AN" and tab.count(css(".apart")) == 0
}

test "the last puzzle leads on to the first, which opens with nothing left over" {
  set_time_limit(120s)
  tab = open_tab("/?puzzle=city-24")
  tab.click("Pencil")
  follow_hints(tab, 40)
  expect tally(tab) == "You parted them with 40 hints."
  tab.click("On to Hamlet 1")
  expect tab.address() == "/?puzzle=hamlet-1" and not is_penciling(tab) and count_shown(tab) == ""
  for control in ["Undo", "Redo", "Start over"] { expect tab.is_disabled(control) }
}

test "an address opens its puzzle, and a bad one opens the first" {
  expect title(open_tab("/?puzzle=city-24")) == "City 24"
  expect title(open_tab("/?puzzle=city-25", browser: "other")) == "Hamlet 1"
}

test "a plain address goes back to the latest puzzle" {
  choose(open_tab("/"), "Town", 2)
  expect title(open_tab("/")) == "Town 2"
}
