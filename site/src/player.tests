// What a player does and sees, for the page tests. Pages and letters count from 1, as on the page.
//
// Most tests play Hamlet 1. Its answer is below, with small letters for the smudges.
//
//     1 WIlI  red     3 LEno  blue    5 wuLE  red
//     2 lENi  blue    4 WivE  red     6 LeNu  blue
import test_tabs { BrowserTab, css }

pub fn smudge(page: Int, letter: Int) -> Text { css("#smudge-{page - 1}-{letter - 1}") }

pub fn file(tab: BrowserTab, page: Int, book: Str) { tab.click("Page {page} in the {book} book") }

pub fn write(tab: BrowserTab, page: Int, column: Int, letter: Str) {
  tab.click(smudge(page, column))
  tab.click("Spare {letter} for column {column}")
}

// The letters on each page, leaving out the smudges that are still open.
pub fn headings(tab: BrowserTab) -> Text {
  tab.texts(css(".letters")).map(text => text.replace(" ", "")).join(" ")
}

pub fn pages_in(tab: BrowserTab, book: Str) -> Text { tab.texts(css(".leaf.{book} .folio")).join(" ") }

pub fn spare_letters(tab: BrowserTab) -> Text { tab.texts(css(".tile:not(.used)")).join("") }
