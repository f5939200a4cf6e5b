// What a player does and sees, for the page tests. Pages and letters count from 1, as on the page.
import test_tabs { BoundingBox, BrowserTab, TabStorageArea, css, open_blank_tab, open_tab }

// `headings` has small letters for the smudges, and `books` has the initial of each page's book.
pub data Answer { headings: Text, books: Text }

// Most tests play this one.
const hamlet_1 = Answer { headings: "WIlI lENi LEno WivE wuLE LeNu", books: "rbbrrb" }

// The page, the column and the letter of each smudge, from the top down.
fn Answer.letters(self) -> List<(Int, Int, u8)> {
  var found = List<(Int, Int, u8)>()
  for row, heading in @headings.words().list() {
    for column, letter in heading.bytes {
      if letter >= 'a' { found.push((row + 1, column + 1, letter)) }
    }
  }

  found
}

pub fn smudge(page: Int, letter: Int) -> Text { css("#smudge-{page - 1}-{letter - 1}") }

pub fn file(tab: BrowserTab, page: Int, book: Str) { tab.click("Page {page} in the {book} book") }

pub fn write(tab: BrowserTab, page: Int, column: Int, letter: Str) {
  tab.click(smudge(page, column))
  tab.click("Spare {letter} for column {column}")
}

// The letters on each page, leaving out the smudges that are still open, and their notes.
pub fn headings(tab: BrowserTab) -> Text {
  pieces = tab.texts(css(".folio, .cell:not(:has(.noted))"))
  pieces[1..].map(it => if it.to_int() is none { it } else { " " }).join("")
}

pub fn is_penciling(tab: BrowserTab) -> Bool { tab.attribute("Pencil", "aria-checked") == "true" }

// Types letters with Pencil on, and leaves it as it was.
pub fn note(tab: BrowserTab, page: Int, column: Int, letters: Str) {
  was_on = is_penciling(tab)
  if not was_on { tab.click("Pencil") }
  for letter in letters.lower_ascii().chars { tab.press_in(smudge(page, column), "{letter}") }
  if not was_on { tab.click("Pencil") }
}

// The notes that a smudge shows, with a small letter for one that's struck through.
pub fn notes_at(tab: BrowserTab, page: Int, column: Int) -> Text {
  within = "#smudge-{page - 1}-{column - 1}"
  struck = tab.texts(css("{within} .struck"))
  tab.texts(css("{within} .note"))
    .map(it => if struck.has(it) { it.lower_ascii() } else { it })
    .join("")
}

pub fn is_trying(tab: BrowserTab) -> Bool {
  is_open = tab.is_visible("Keep")
  expect tab.is_visible("Go back") == is_open and tab.count(css(".trying")) == Int(is_open)
  is_open
}

// What's flagged, from the top down: "3" for page 3's book, and then "3:4" for its letter 4.
pub fn flags(tab: BrowserTab) -> Text {
  pages = tab.texts(css(".leaf:has(> .flag) .folio"))
  var found = List<Text>()
  for page in tab.texts(css(".leaf:has(.flag) .folio")) {
    if pages.has(page) { found.push(page) }
    for column in 1..=6 {
      flag = css(".leaf:nth-child({page}) .cell:nth-child({column}) .flag")
      if tab.count(flag) > 0 { found.push("{page}:{column}") }
    }
  }

  found.join(" ")
}

pub fn is_listed_as(tab: BrowserTab, label: Str) -> Bool {
  tab.click(css("#choose"))
  is_listed = tab.is_visible(label)
  tab.click("Close")
  is_listed
}

pub fn pages_in(tab: BrowserTab, book: Str) -> Text {
  tab.texts(css(".leaf.{book} .folio")).join(" ")
}

pub fn spare_letters(tab: BrowserTab) -> Text { tab.texts(css(".tile:not(.used)")).join("") }

// Presses in every mark of Hamlet 1 but the last, which is the U of page 6.
pub fn nearly_solve(tab: BrowserTab, top: Str = "red", other: Str = "blue") {
  for row, initial in hamlet_1.books.bytes {
    file(tab, row + 1, if initial == 'r' { top } else { other })
  }

  letters = hamlet_1.letters()
  for (page, column, letter) in letters[..letters.size - 1] {
    write(tab, page, column, "{Char(letter.upper_ascii())}")
  }
}

pub fn solve(tab: BrowserTab) {
  nearly_solve(tab)
  write(tab, 6, 4, "U")
}

// Unlike `solve`, this types, and can go on from a board that already has some right marks.
pub fn finish(tab: BrowserTab, answer: Answer = hamlet_1) {
  for (page, column, letter) in answer.letters() {
    tab.press_in(smudge(page, column), "{Char(letter)}")
  }

  for row, initial in answer.books.bytes {
    book = if initial == 'r' { "red" } else { "blue" }
    if not pages_in(tab, book).contains("{row + 1}") { file(tab, row + 1, book) }
  }
}

pub fn status(tab: BrowserTab) -> Text { tab.texts(css("aside [role=status]")).join("") }

// The count of hints, where a screen reader is told of it, or "" if none is shown.
pub fn count_shown(tab: BrowserTab) -> Text {
  tab.texts(css("[aria-live=polite] .hint-count")).join("")
}

pub fn tally(tab: BrowserTab) -> Text { tab.texts(css(".tally")).join("") }

pub fn choose(tab: BrowserTab, level: Str, number: Int) {
  tab.click(css("#choose"))
  tab.click(level)
  tab.click(css(".key[aria-label^='{level} {number},']"))
}

pub fn title(tab: BrowserTab) -> Text { tab.texts(css("#choose")).join("") }

pub fn follow_hints(tab: BrowserTab, count: Int) {
  for _ in 0..count {
    tab.click("Hint")
    tab.click("Tell me more")
    tab.click(css(".hint .primary"))
  }
}

pub fn says_unsaved(tab: BrowserTab) -> Bool {
  tab.has_text(css(".toasts"), "Your changes couldn't be saved on this device.")
}

pub fn says_unread(tab: BrowserTab) -> Bool {
  tab.has_text(css(".toasts"), "Some of your saved progress couldn’t be read.")
}

// Opens an address in a browser that already has this progress.
pub fn open_with(saved: Str, address: Str, area: TabStorageArea = :unsent) -> BrowserTab {
  tab = open_tab("/")
  tab.store(area, "progress", saved, is_heard: false)
  tab.visit(address)
  tab
}

// `size` is the window's width and height. Nothing is animated, so boxes can be measured at once.
pub fn open_window(slug: Str, size: (Int, Int), has_touch: Bool = true) -> BrowserTab {
  tab = open_blank_tab()
  if has_touch { tab.add_touch_screen() }
  tab.set_reduced_motion(true)
  tab.resize(size.0, size.1)
  tab.visit("/?puzzle={slug}")
  tab
}

// The target is inside a window of this size, is above the tray, and has nothing lying over it,
// but for `slack` pixels at its foot.
pub fn expect_in_sight(tab: BrowserTab, target: Str, size: (Int, Int), slack: F64 = 0.0) {
  box = tab.bounding_box(target)
  tray = css(".tray")
  floor = if tab.is_visible(tray) { tab.bounding_box(tray).y } else { F64(size.1) }

  // A page scrolls by whole pixels.
  expect box.y > -1.0 and box.y + box.height < floor + 1.0
  clear = BoundingBox { ..box, height: box.height - slack }
  expect not tab.bounding_boxes(css(".hint, .docked, .tray, .toast")).any(it => it.overlaps(clear))
}
