import test_tabs { BrowserTab, css, open_tab }
import ./player { headings, is_penciling, is_trying, pages_in, smudge, solve, status }

with test_tabs

fn press_all(tab: BrowserTab, keys: Str) {
  for key in keys.words() { tab.press(key) }
}

test "the whole puzzle can be solved from the keyboard" {
  tab = open_tab("/")
  press_all(tab, "down shift+left l")
  press_all(tab, "down shift+right i left l")
  press_all(tab, "down shift+right n right o")
  press_all(tab, "down shift+left v left i")
  press_all(tab, "down shift+left u left w")
  press_all(tab, "down shift+right e right shift+u")
  expect status(tab) == "Both books are in order."
}

test "the arrows stop at the edges, and the focus goes with them" {
  tab = open_tab("/")
  press_all(tab, "right up left right")
  expect tab.is_focused(smudge(1, 3))
  press_all(tab, "down down down down down down down")
  expect tab.is_focused(smudge(6, 2))
}

test "a letter that isn't spare is refused, with the reason" {
  tab = open_tab("/")
  press_all(tab, "down q")
  expect tab.is_visible("There’s no Q below column 3.")
  press_all(tab, "v v down down left v")
  expect tab.is_visible("Column 3’s V is already on page 1.") and tab.count(css(".toast")) == 2
  expect headings(tab) == "WIVI EN LE WE LE LN"
}

test "a smudge that was reached by Tab takes a letter, which Backspace rubs out and undo restores" {
  tab = open_tab("/")
  tab.click(smudge(1, 3))
  tab.press_in(smudge(6, 2), "e")
  expect headings(tab) == "WII EN LE WE LE LEN"
  tab.press("backspace")
  expect headings(tab) == "WII EN LE WE LE LN"
  tab.press("ctrl+z")
  expect headings(tab) == "WII EN LE WE LE LEN"
}

test "a hint is asked for, followed and closed by keys" {
  tab = open_tab("/")
  press_all(tab, "? enter enter")
  expect pages_in(tab, "red") == "1"
  tab.press("?")
  expect tab.count(css(".hint")) == 1
  tab.press("escape")
  expect tab.count(css(".hint")) == 0
}

test "keys leave the board alone while the help is open, or once it's solved" {
  tab = open_tab("/")
  tab.click(smudge(1, 3))
  tab.click("How to play")
  expect tab.has_text(css("dialog"), "File the page in red")
  press_all(tab, "v escape")
  expect headings(tab) == "WII EN LE WE LE LN"
  tab.press("escape")
  solve(tab)
  press_all(tab, "backspace ctrl+z shift+left")
  expect status(tab) == "Both books are in order."
}

test "the help explains notes and trials, and lists their keys" {
  tab = open_tab("/")
  tab.click("How to play")
  for words in ["A note uses no tile.", "Try something begins a trial"] {
    expect tab.has_text(css("dialog"), words)
  }

  for words in [
    "or clear notes",
    "Turn Pencil on or off",
    "Keep the trial",
    "Go back from the trial",
  ] {
    expect tab.has_text(css("dialog .keyboard"), words)
  }

  press_all(tab, ". ( escape")
  expect not is_penciling(tab) and not is_trying(tab)
}

test "Shift writes a letter as Alt and Ctrl don't, and a second Shift+Right takes the page out" {
  tab = open_tab("/")
  tab.click(smudge(1, 3))
  press_all(tab, "alt+v ctrl+v")
  expect headings(tab) == "WII EN LE WE LE LN"
  tab.press("shift+v")
  expect headings(tab) == "WIVI EN LE WE LE LN"
  for filed in ["1", ""] {
    tab.press("shift+right")
    expect pages_in(tab, "blue") == filed and headings(tab) == "WIVI EN LE WE LE LN"
  }
}
