import test_tabs { css, open_tab }
import ./player {
  file, headings, nearly_solve, pages_in, smudge, solve, spare_letters, status, write,
}

with test_tabs

test "the first puzzle shows its printed letters, and each column's spare ones" {
  tab = open_tab("/")
  expect tab.texts(css(".letters")) == ["W I I", "E N", "L E", "W E", "L E", "L N"]
  expect tab.texts(css(".rack")) == ["1 L W", "2 E I U", "3 L N V", "4 I O U"]
}

test "a page is filed, moved to the other book, and taken out again" {
  tab = open_tab("/")
  file(tab, 1, "red")
  file(tab, 4, "red")
  expect pages_in(tab, "red") == "1 4" and pages_in(tab, "blue") == ""
  file(tab, 4, "blue")
  expect pages_in(tab, "red") == "1" and pages_in(tab, "blue") == "4"
  file(tab, 4, "blue")
  expect pages_in(tab, "blue") == ""
}

test "a letter is written by picking the smudge and the tile, in either order" {
  tab = open_tab("/")
  write(tab, 1, 3, "L")
  tab.click("Spare U for column 2")
  tab.click(smudge(5, 2))
  expect headings(tab) == "WILI EN LE WE ULE LN"
  expect spare_letters(tab) == "LWEINVIOU"
}

test "picking a smudge lights up its column's letters" {
  tab = open_tab("/")
  tab.click(smudge(1, 3))
  expect tab.texts(css(".rack.inviting")) == ["3 L N V"]
}

test "a tile doesn't go in another column" {
  tab = open_tab("/")
  tab.click("Spare U for column 2")
  tab.click(smudge(6, 4))
  tab.click("Spare L for column 3")
  expect headings(tab) == "WII EN LE WE LE LN"
}

test "another tile replaces the letter, which is spare again" {
  tab = open_tab("/")
  write(tab, 1, 3, "L")
  tab.click("Spare V for column 3")
  expect headings(tab) == "WIVI EN LE WE LE LN"
  expect spare_letters(tab) == "LWEIULNIOU"
}

test "a letter is rubbed out by pressing it again, or by pressing its empty place" {
  tab = open_tab("/")
  write(tab, 1, 3, "L")
  write(tab, 2, 4, "I")
  tab.click(smudge(2, 4))
  expect headings(tab) == "WILI EN LE WE LE LN"
  tab.click("Take L back from page 1, letter 3")
  expect headings(tab) == "WII EN LE WE LE LN"
  expect spare_letters(tab) == "LWEIULNVIOU"
}

test "a tile that Undo puts back on the board is no longer in hand" {
  tab = open_tab("/")
  write(tab, 1, 3, "V")
  tab.press("escape")
  for target in ["Take V back from page 1, letter 3", "Spare V for column 3", "Undo"] {
    tab.click(target)
  }

  expect tab.count(css(".smudge.inviting, .tile[aria-pressed=true]")) == 0
  write(tab, 4, 3, "L")
  expect headings(tab) == "WIVI EN LE WLE LE LN"
}

test "the last letter parts the books, which then list their names in order" {
  tab = open_tab("/")
  nearly_solve(tab)
  expect tab.count(css(".tangle.apart")) == 0
  write(tab, 6, 4, "U")
  expect tab.count(css(".tangle.apart")) == 1
  expect tab.texts(css(".directories dt")) == ["Upper Quill", "Nether Nib"]
  expect tab.texts(css(".directories dd")) == ["Wili, Wive, Wule", "Leni, Leno, Lenu"]
}

test "either book may have the top page" {
  tab = open_tab("/")
  nearly_solve(tab, top: "blue", other: "red")
  write(tab, 6, 4, "U")
  expect tab.texts(css(".directories dd")) == ["Leni, Leno, Lenu", "Wili, Wive, Wule"]
}

test "the books end up side by side, each with its pages closed up" {
  tab = open_tab("/")
  tab.set_reduced_motion(true)
  solve(tab)
  reds = tab.bounding_boxes(css(".leaf.red"))
  blues = tab.bounding_boxes(css(".leaf.blue"))
  expect reds.size == 3 and reds.map(box => box.y) == blues.map(box => box.y)
  expect reds[0].y < reds[1].y < reds[2].y
  expect reds.all(red => blues.all(blue => red.x + red.width < blue.x))
}

test "a solved puzzle can be played again" {
  tab = open_tab("/")
  solve(tab)
  tab.click("Play it again")
  expect headings(tab) == "WII EN LE WE LE LN" and pages_in(tab, "red") == ""
  expect tab.count(css("[aria-pressed=true]")) == 0
}

test "the status line counts what's left" {
  tab = open_tab("/")
  expect status(tab) == "6 pages to file, 11 smudges to restore"
  file(tab, 2, "red")
  write(tab, 1, 3, "V")
  write(tab, 2, 1, "L")
  expect status(tab) == "5 pages to file, 9 smudges to restore"
}

test "pages that are out of order are circled where they first differ, until that's mended" {
  tab = open_tab("/")
  file(tab, 1, "red")
  file(tab, 3, "red")
  expect status(tab) == "Pages 1 and 3 are out of order at letter 1."
  expect tab.texts(css(".cell.clashing")) == ["W", "L"]
  file(tab, 3, "blue")
  expect tab.count(css(".cell.clashing")) == 0
}

test "pages that have the same heading are circled all along it" {
  tab = open_tab("/?puzzle=hamlet-6")
  for page in [1, 3] { file(tab, page, "red") }
  for (page, column, key) in [(1, 1, "k"), (1, 4, "y"), (3, 1, "k"), (3, 2, "o")] {
    tab.press_in(smudge(page, column), key)
  }

  expect status(tab) == "Pages 1 and 3 have the same heading."
  expect tab.texts(css(".cell.clashing")).join("") == "KODYKODY"
}

test "a full board that's out of order stays tangled, and says why" {
  tab = open_tab("/")
  nearly_solve(tab)
  expect status(tab) == "1 smudge to restore"
  write(tab, 2, 4, "U")
  write(tab, 6, 4, "I")
  expect tab.count(css(".tangle.apart")) == 0
  expect status(tab) == "Pages 2 and 3 are out of order at letter 4."
  expect tab.texts(css(".cell.clashing")) == ["U", "O", "I"]
}

test "the largest puzzle fits a phone, above its controls" {
  tab = open_tab("/?puzzle=city-1")
  tab.resize(390, 800)
  expect not tab.overflows_horizontally(css("html"))
  controls = tab.bounding_box(css(".controls"))
  expect controls.y + controls.height <= 800.0
  expect tab.bounding_boxes(css(".tile")).all(tile => tile.y + tile.height <= controls.y)
  expect tab.bounding_boxes(css(".smudge, .binding")).all(button => button.width >= 32.0)
}

test "on a short phone, a picked smudge's letters come up above the controls" {
  tab = open_tab("/?puzzle=city-1")
  tab.resize(375, 620)
  tab.click(smudge(2, 1))
  expect tab.texts(css(".tray button")) == ["D", "H", "N", "V", "V"]
  tab.click(css(".tray button", text: "D"))
  expect headings(tab).starts_with("NUD DASON") and tab.count(css(".tray")) == 0
}

test "on a short phone, a smudge isn't hidden by the letters that it brings up" {
  tab = open_tab("/?puzzle=city-1")
  tab.resize(375, 553)
  tab.click(smudge(11, 2))
  expect not tab.bounding_box(smudge(11, 2)).overlaps(tab.bounding_box(css(".tray")))
}

test "pressing things at random never breaks the page" {
  set_time_limit(240s)
  open_tab("/?puzzle={each("hamlet-2", "city-2")}").run_random_steps(150)
}
