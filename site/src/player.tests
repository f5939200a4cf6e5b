// What a player does and sees, for the page tests. Pages and letters count from 1, as on the page.
//
// Most tests play Hamlet 1. Its answer is below, with small letters for the smudges.
//
//     1 WIlI  red     3 LEno  blue    5 wuLE  red
//     2 lENi  blue    4 WivE  red     6 LeNu  blue
import test_tabs { BrowserTab, TabStorageArea, css, open_blank_tab, open_tab }

pub fn smudge(page: Int, letter: Int) -> Text { css("#smudge-{page - 1}-{letter - 1}") }

pub fn file(tab: BrowserTab, page: Int, book: Str) { tab.click("Page {page} in the {book} book") }

pub fn write(tab: BrowserTab, page: Int, column: Int, letter: Str) {
  tab.click(smudge(page, column))
  tab.click("Spare {letter} for column {column}")
}

// The letters on each page, leaving out the smudges that are still open, and their notes.
pub fn headings(tab: BrowserTab) -> Text {
  pieces = tab.texts(css(".folio, .cell:not(:has(.noted))"))
  pieces[1..].map(it => if it.to_int() is none { it } else { " " }).join("")
}

pub fn is_penciling(tab: BrowserTab) -> Bool { tab.attribute("Pencil", "aria-checked") == "true" }

// Types letters with Pencil on, and leaves it as it was.
pub fn note(tab: BrowserTab, page: Int, column: Int, letters: Str) {
  was_on = is_penciling(tab)
  if not was_on { tab.click("Pencil") }
  for letter in letters.lower_ascii().chars { tab.press_in(smudge(page, column), "{letter}") }
  if not was_on { tab.click("Pencil") }
}

// The notes that a smudge shows, with a small letter for one that's struck through.
pub fn notes_at(tab: BrowserTab, page: Int, column: Int) -> Text {
  within = "#smudge-{page - 1}-{column - 1}"
  struck = tab.texts(css("{within} .struck"))
  tab.texts(css("{within} .note"))
    .map(it => if struck.has(it) { it.lower_ascii() } else { it })
    .join("")
}

pub fn is_trying(tab: BrowserTab) -> Bool {
  is_open = tab.is_visible("Keep")
  expect tab.is_visible("Go back") == is_open and tab.count(css(".trying")) == Int(is_open)
  is_open
}

// What's flagged, from the top down: "3" for page 3's book, and then "3:4" for its letter 4.
pub fn flags(tab: BrowserTab) -> Text {
  pages = tab.texts(css(".leaf:has(> .flag) .folio"))
  var found = List<Text>()
  for page in tab.texts(css(".leaf:has(.flag) .folio")) {
    if pages.has(page) { found.push(page) }
    for column in 1..=6 {
      flag = css(".leaf:nth-child({page}) .cell:nth-child({column}) .flag")
      if tab.count(flag) > 0 { found.push("{page}:{column}") }
    }
  }

  found.join(" ")
}

pub fn is_listed_as(tab: BrowserTab, label: Str) -> Bool {
  tab.click(css("#choose"))
  is_listed = tab.is_visible(label)
  tab.click("Close")
  is_listed
}

pub fn pages_in(tab: BrowserTab, book: Str) -> Text {
  tab.texts(css(".leaf.{book} .folio")).join(" ")
}

pub fn spare_letters(tab: BrowserTab) -> Text { tab.texts(css(".tile:not(.used)")).join("") }

// Makes every mark of Hamlet 1 but one, which is the U of page 6.
pub fn nearly_solve(tab: BrowserTab, top: Str = "red", other: Str = "blue") {
  for page in [1, 4, 5] { file(tab, page, top) }
  for page in [2, 3, 6] { file(tab, page, other) }
  for (page, column, letter) in [
    (1, 3, "L"), (2, 1, "L"), (2, 4, "I"), (3, 3, "N"), (3, 4, "O"),
    (4, 2, "I"), (4, 3, "V"), (5, 1, "W"), (5, 2, "U"), (6, 2, "E"),
  ] {
    write(tab, page, column, letter)
  }
}

pub fn solve(tab: BrowserTab) {
  nearly_solve(tab)
  write(tab, 6, 4, "U")
}

pub fn status(tab: BrowserTab) -> Text { tab.texts(css("aside [role=status]")).join("") }

// The count of hints, where a screen reader is told of it, or "" if none is shown.
pub fn count_shown(tab: BrowserTab) -> Text {
  tab.texts(css("[aria-live=polite] .hint-count")).join("")
}

pub fn tally(tab: BrowserTab) -> Text { tab.texts(css(".tally")).join("") }

pub fn choose(tab: BrowserTab, level: Str, number: Int) {
  tab.click(css("#choose"))
  tab.click(level)
  tab.click(css(".key[aria-label^='{level} {number},']"))
}

pub fn title(tab: BrowserTab) -> Text { tab.texts(css("#choose")).join("") }

pub fn follow_hints(tab: BrowserTab, count: Int) {
  for _ in 0..count {
    tab.click("Hint")
    tab.click("Tell me more")
    tab.click(css(".hint .primary"))
  }
}

pub fn says_unsaved(tab: BrowserTab) -> Bool {
  tab.has_text(css(".toasts"), "Your changes couldn't be saved on this device.")
}

pub fn says_unread(tab: BrowserTab) -> Bool {
  tab.has_text(css(".toasts"), "Some of your saved progress couldn’t be read.")
}

// Opens an address in a browser that already has this progress.
pub fn open_with(saved: Str, address: Str, area: TabStorageArea = :unsent) -> BrowserTab {
  tab = open_tab("/")
  tab.store(area, "progress", saved, is_heard: false)
  tab.visit(address)
  tab
}

pub fn open_phone(slug: Str, size: (Int, Int)) -> BrowserTab {
  tab = open_blank_tab()
  tab.add_touch_screen()
  tab.set_reduced_motion(true)
  tab.resize(size.0, size.1)
  tab.visit("/?puzzle={slug}")
  tab
}
