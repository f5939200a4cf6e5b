// As each part of a hint is given, the page that it's about is in sight on the board.
import test_tabs { BrowserTab, css }
import ./player { expect_in_sight, open_window, smudge }
import ./puzzles/catalog { PuzzleId }
import ./rules/hint { hint_for }

with test_tabs

fn leaf(page: Int) -> Text { css(".leaf:nth-child({page})") }

// The page that each hint is about, for a player who follows hints alone.
fn pages_hinted(slug: Str) -> List<Int> {
  puzzle = (PuzzleId.parse(slug) else panic("no such puzzle")).load()
  var board = copy puzzle.start, pages = List<Int>()
  while hint_for(puzzle, board, none) is some(hint) {
    pages.push(hint.move().row() + 1)
    board.play(hint.move())
  }

  pages
}

fn follow_and_watch(slug: Str, size: (Int, Int), is_storage_full: Bool = false) {
  tab = open_window(slug, size)
  tab.set_storage_full(is_storage_full)
  for at, page in pages_hinted(slug) {
    for button in ["Hint", "Tell me more"] {
      tab.tap(button)
      expect_in_sight(tab, leaf(page), size)
    }

    if slug == "city-1" and at == 13 {
      expect page == 7 and tab.has_text(css(".clue"), "of page 7. In the ")
    }

    tab.tap(css(".hint .primary"))
  }

  expect tab.count(css(".tangle.apart")) == 1
}

test "on a phone held either way, every hint's page is in sight with its clue and its answer" {
  set_time_limit(240s)
  follow_and_watch(each("city-1", "city-2", "town-1"), each((390, 700), (844, 390)))
}

test "so it is with the wordiest hints, in a smaller window, and beside the card in a wider one" {
  set_time_limit(240s)
  follow_and_watch("hamlet-3", each((375, 553), (740, 360), (915, 412)))
}

test "so it is below the notice that saves are failing" {
  set_time_limit(240s)
  follow_and_watch("hamlet-3", each((360, 640), (844, 390), (915, 412)), is_storage_full: true)
}

test "the page comes back into sight with the answer, if the player has scrolled away" {
  size = each((390, 700), (844, 390), (915, 412))
  tab = open_window("city-1", size)
  tab.set_reduced_motion(false)
  tab.press_in(smudge(12, 4), "?")
  expect_in_sight(tab, leaf(1), size)
  tab.press_in(smudge(12, 4), "left")
  tab.press("?")
  expect tab.count(css(".verdict")) == 1
  expect_in_sight(tab, leaf(1), size)
}
