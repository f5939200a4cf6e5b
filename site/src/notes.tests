// Pencil notes, as the player makes and sees them.
import test_tabs { css, open_tab }
import ./player {
  choose, file, follow_hints, headings, is_listed_as, is_penciling, nearly_solve, note, notes_at,
  pages_in, smudge, spare_letters, status, tally, write,
}

with test_tabs

const untouched = "WII EN LE WE LE LN"

test "notes use no tile, hide under a letter, and are struck through while it's in use" {
  tab = open_tab("/")
  for target in ["Pencil", smudge(1, 3), "Spare V for column 3", "Spare L for column 3"] {
    tab.click(target)
  }

  note(tab, 3, 3, "LZ")
  expect tab.is_visible("There’s no Z below column 3.")
  expect notes_at(tab, 1, 3) == "LV" and notes_at(tab, 3, 3) == "L"
  expect headings(tab) == untouched and spare_letters(tab) == "LWEIULNVIOU"
  expect status(tab) == "6 pages to file, 11 smudges to restore"
  expect is_listed_as(tab, "Hamlet 1, begun")

  tab.click("Pencil")
  write(tab, 1, 3, "L")
  expect notes_at(tab, 1, 3) == "" and notes_at(tab, 3, 3) == "l"
  tab.click(smudge(1, 3))
  expect notes_at(tab, 1, 3) == "LV" and notes_at(tab, 3, 3) == "L"
}

test "a note is struck through once every copy is used, and a used tile still removes it" {
  tab = open_tab("/?puzzle=city-2")
  note(tab, 2, 1, "R")
  tab.press_in(smudge(4, 1), "r")
  expect notes_at(tab, 2, 1) == "R"
  tab.press_in(smudge(6, 1), "r")
  expect notes_at(tab, 2, 1) == "r"

  written = headings(tab)
  expect written.starts_with("ROTE MER MUDEN RERW RDN RODTN ")
  used = css(".rack:first-child .tile.used:nth-of-type({each(3, 4)})")
  tab.click("Pencil")
  for target in each([smudge(2, 1), used], [used, smudge(2, 1)]) { tab.click(target) }
  expect notes_at(tab, 2, 1) == "" and headings(tab) == written
  tab.click("Undo")
  expect notes_at(tab, 2, 1) == "r"
}

test "with Pencil on, no press and no letter changes a written smudge" {
  tab = open_tab("/")
  write(tab, 1, 3, "L")
  tab.click("Pencil")
  for target in ["Spare V for column 3", "Used L for column 3"] {
    for pressed in [target, smudge(1, 3), smudge(1, 3), smudge(1, 3)] { tab.click(pressed) }
  }

  tab.press_in(smudge(1, 3), "v")
  expect tab.is_visible("Pencil is on, and notes go only in open smudges.")
  expect headings(tab) == "WILI EN LE WE LE LN"
  tab.press("backspace")
  expect headings(tab) == untouched and notes_at(tab, 1, 3) == ""
}

test "filing a page and a hint's button work as ever while Pencil is on" {
  tab = open_tab("/")
  tab.click("Pencil")
  file(tab, 1, "red")
  expect pages_in(tab, "red") == "1"
  follow_hints(tab, 16)
  expect status(tab) == "Both books are in order."
}

test "the rub-out key clears an open smudge's notes in one step, but not by being held down" {
  tab = open_tab("/")
  note(tab, 1, 3, "NV")
  tab.press_in(smudge(1, 3), "l")
  if each(false, true) { tab.press(".") }
  tab.key_down("backspace")
  tab.key_repeat("backspace")
  tab.key_up("backspace")
  expect notes_at(tab, 1, 3) == "NV"
  tab.press(each("backspace", "delete"))
  expect notes_at(tab, 1, 3) == "" and is_listed_as(tab, "Hamlet 1, new")
  tab.click("Undo")
  expect notes_at(tab, 1, 3) == "NV"
}

test "Pencil is off whenever a puzzle is opened, and notes outlast that" {
  tab = open_tab("/?puzzle=town-1")
  note(tab, 10, 1, "S")
  for level in ["Hamlet", "Town", "Town"] {
    tab.press(".")
    expect is_penciling(tab)
    choose(tab, level, 1)
    expect not is_penciling(tab)
  }

  tab.click("Pencil")
  tab.reload()
  expect not is_penciling(tab) and notes_at(tab, 10, 1) == "S"
}

test "notes don't cost the star, and playing again begins with none, and with Pencil off" {
  tab = open_tab("/")
  note(tab, 1, 3, "V")
  tab.press("escape")
  nearly_solve(tab)
  file(tab, 1, "red")
  write(tab, 6, 4, "U")
  tab.click("Pencil")
  file(tab, 1, "red")
  expect tally(tab) == "You parted them without a single hint."
  tab.click("Play it again")
  expect notes_at(tab, 1, 3) == "" and not is_penciling(tab) and tab.is_disabled("Start over")
}

test "a screen reader is told of notes, and of a change that's made from a tile" {
  tab = open_tab("/")
  write(tab, 3, 3, "L")
  for target in ["Pencil", smudge(1, 3), "Spare V for column 3", "Used L for column 3"] {
    tab.click(target)
  }

  said = "Page 1, letter 3: smudged, noted L (none spare), V"
  expect tab.name_of(smudge(1, 3)) == said
  expect tab.texts(css("[aria-live] .spoken-notes")) == [said]
}
