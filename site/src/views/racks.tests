import test_tabs { BrowserTab, css, open_blank_tab, open_tab }
import ../player { headings, notes_at, smudge, write }

with test_tabs

const tile = "Spare V for column 3"
const untouched = "WII EN LE WE LE LN"

fn carry(tab: BrowserTab, to: Str) {
  tab.point_at(tile, 10.0, 10.0)
  tab.pointer_down()
  tab.point_at(tile, 10.0, -20.0)
  tab.point_at(to, 10.0, 10.0)
}

test "a tile is dragged to a smudge of its column" {
  tab = open_tab("/")
  carry(tab, smudge(4, 3))
  expect tab.texts(css(".carried")) == ["V"] and tab.count(css(".smudge.inviting")) == 3
  tab.pointer_up()
  expect headings(tab) == "WII EN LE WVE LE LN"
  expect tab.count(css(".carried, [aria-pressed=true]")) == 0
}

test "a tile that's dropped anywhere else goes back" {
  tab = open_tab("/")
  carry(tab, each(smudge(2, 1), smudge(4, 2), css("h1")))
  tab.pointer_up()
  expect headings(tab) == untouched
  expect tab.count(css(".carried, [aria-pressed=true]")) == 0
}

test "a press that slips a little is still a press" {
  tab = open_tab("/")
  tab.click(smudge(1, 3))
  carry(tab, tile)
  tab.pointer_up()
  expect headings(tab) == "WIVI EN LE WE LE LN" and tab.count(css(".carried")) == 0
}

test "Escape ends a drag" {
  tab = open_tab("/")
  carry(tab, smudge(4, 3))
  tab.press("escape")
  tab.pointer_up()
  expect headings(tab) == untouched and tab.count(css(".carried")) == 0
}

test "a finger taps or drags a tile, and an interrupted drag writes nothing" {
  tab = open_blank_tab()
  tab.add_touch_screen()
  tab.visit("/")
  tab.tap(smudge(1, 3))
  tab.tap("Spare L for column 3")
  for is_interrupted in [true, false] {
    expect headings(tab) == "WILI EN LE WE LE LN"
    tab.finger_down(tile, 10.0, 10.0)
    tab.finger_move(tile, 10.0, -30.0)
    tab.finger_move(smudge(4, 3), 10.0, 10.0)
    if is_interrupted { tab.cancel_touch() } else { tab.finger_up() }
  }

  expect headings(tab) == "WILI EN LE WVE LE LN"
}

test "with Pencil on, dragging a tile notes its letter or removes the note, even if it's in use" {
  tab = open_tab("/")
  write(tab, 1, 3, "L")
  tab.click("Pencil")
  for target in [smudge(4, 3), smudge(1, 3)] {
    carry(tab, target)
    tab.pointer_up()
  }

  for expected in ["lV", "V"] {
    tab.drag("Used L for column 3", smudge(4, 3))
    expect notes_at(tab, 4, 3) == expected and headings(tab) == "WILI EN LE WE LE LN"
  }

  // The pick chooses the hint, so it has to stay if that's to be free to reopen.
  expect tab.attribute(smudge(1, 3), "aria-pressed") == "true"
}
