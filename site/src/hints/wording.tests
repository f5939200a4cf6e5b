import random { Rng }
import ../puzzles/catalog { PuzzleId, puzzles_of, puzzles_per_level }
import ../rules/deduction { deductions, next_deduction }
import ../rules/helpers { board_of, marks_on, write }
import ../rules/level { Level }
import ./skeptic { check_explanation }

fn said(board: Board) -> (Text, Text) {
  explanation = explain(board, :step(next_deduction(board) else panic("nothing follows")))
  (explanation.clue, explanation.verdict)
}

test "a squeeze names its two headings, where they differ, and the letters that it turns away" {
  (clue, verdict) = said(board_of("BEN BiN BOG CaT CuP DeN", books: "RRR..."))
  expect clue
    == "You need letter 2 of page 2. In the red book, that page has to come after page 1 and before page 3. Those two first differ at letter 2."
  expect verdict
    == "So letter 2 must be from F to N. Of the spares, A and E are too early and U is too late, which leaves I."
}

test "a letter that ties with a neighbor's gets a footnote" {
  board = board_of("BEN BiN BOG CoT DeN CaP", books: "RRR...")
  explanation = explain(board, :step(:squeezed(Spot { row: 1, column: 1 }, :red, 'I')))
  expect explanation.footnotes() == [
    "With E, page 2 would be BEN, and so repeat page 1, BEN.",
    "With O, page 2 would be BON, and so come after page 3, BOG.",
  ]
}

test "a squeeze before the first difference says that all three begin alike" {
  (clue, verdict) = said(board_of("BED BeN BET CaT", books: "RRR."))
  expect clue.ends_with("first differ at letter 3, and until then page 2 has to match them both.")
  expect verdict.starts_with("So letter 2 must be E.")
}

test "a squeeze past the first difference names the neighbor that begins alike" {
  (clue, _) = said(board_of("BED BiN FOG GaT", books: "RRR."))
  expect clue.ends_with("first differ at letter 1, but page 2 has to begin like page 1.")
  (other_clue, _) = said(board_of("BED FiN FOG GuT", books: "RRR."))
  expect other_clue.ends_with("but page 2 has to begin like page 3.")
}

test "a squeeze at the front of a book has one neighbor" {
  (clue, verdict) = said(board_of("BaD BET CoG", books: "BB."))
  expect clue
    == "You need letter 2 of page 1. In the blue book, that page has to come before page 2. The two can first differ at letter 2."
  expect verdict
    == "So letter 2 must be E or earlier. Of the spares, O is too late, which leaves A."
}

test "a page that's out of order is sent to the other book" {
  (clue, verdict) = said(board_of("BOG BAT", books: ".B"))
  expect clue == "Compare pages 1 and 2. They first differ at letter 2."
  expect verdict
    == "They’re out of order, so they can’t share a book. Page 2 is blue, which makes page 1 red."
}

test "pages that are out of order by their dotted letters are so with any spares" {
  (clue, verdict) = said(board_of("BoG BOG CuT", books: ".BB"))
  expect clue == "Compare pages 1 and 2. Using the dotted letters, they don’t differ at all."
  expect verdict.starts_with("Whichever spares they get, they’re the same or out of order, so")
}

test "a page with no room is sent to the other book" {
  (clue, verdict) = said(board_of("BED BaN BIG CuP", books: "R.R."))
  expect clue.starts_with(
    "Try the spares for letter 2 of page 2. If that page were red, it would have to come after page 1 and before page 3."
  )
  expect verdict
    == "So letter 2 must be from E to H. Of the spares, A is too early and U is too late, so page 2 is blue."
}

test "every deduction on the way through every puzzle can be explained" {
  for id in puzzles_of(each(:hamlet, :village, :town, Level.city)) {
    var board = copy id.load().start
    board.play(:file(0, :red))
    while next_deduction(board) is some(next) {
      for deduction in deductions(board) {
        explanation = explain(board, :step(deduction))
        if deduction is :squeezed(_, _, letter) {
          expect explanation.lineup?.position is not none
          fitting = explanation.rulings.filter(it => it.is_spare and it.fit == :fits)
          expect fitting.map(it => it.letter) == [letter]
        }
      }

      board.play(next.move())
    }
  }
}

// Makes an answer's marks in a random order. A hint's deduction, whatever smudge is picked, is one
// of those that are checked after each mark.
fn check_on_the_way(take board: Board, answer: Board, edit rng: Rng) {
  var marks = marks_on(answer)
  rng.shuffle(edit marks)
  for mark in marks {
    for deduction in deductions(board) {
      check_explanation(board, answer, deduction.move(), explain(board, :step(deduction)))
    }

    expect board.play(mark)
  }
}

test "a skeptic believes every deduction in every puzzle, with the marks made in any order" {
  set_time_limit(120s)
  id = PuzzleId {
    level: each(:hamlet, :village, :town, Level.city),
    number: each(1..=puzzles_per_level),
  }

  puzzle = id.load()
  var rng = random.stream(id.number, Int(id.level))
  for answer in [puzzle.red_on_top, puzzle.blue_on_top] {
    check_on_the_way(puzzle.start, answer, edit rng)
  }
}

// The catalog has few ties, and no A or Z in most places. These books are full of them.
test "a skeptic believes every deduction about books of near twins" (seed: u32) {
  set_time_limit(120s)
  var rng = random.new(seed), books = List<Book>(), headings = List<List<u8>>()
  var words = Book.all.map(
    _ => Set.of(List.filled_by(4, _ => List.filled_by(3, _ => "ABMZ"[rng.below(4)])))
      .keys()
      .sorted()
  )
  for book in Book.all { books.append(List.filled(words[Int(book)].size, book)) }
  rng.shuffle(edit books)
  for book in books { headings.push(words[Int(book)].remove(0)) }

  smudged = headings.map(it => it.map(letter => if rng.chance(0.4) {
    letter.lower_ascii()
  } else {
    letter
  }))

  start = board_of(smudged.map(it => it.utf8_lossy()).join(" "))
  var answer = copy start
  for row, heading in headings {
    answer.play(:file(row, books[row]))
    for column, letter in heading { answer.play(write(row, column, letter)) }
  }

  expect answer.is_solved()
  for _ in 0..4 { check_on_the_way(start, answer, edit rng) }
}

fn said_of(board: Board, hint: Hint) -> Text {
  explanation = explain(board, hint)
  "{explanation.clue} {explanation.verdict} [{offer(hint.move())}]"
}

test "a mistake is named by its page and its letter" {
  board = board_of("BaD CoG DuB", books: "RRB")
  expect said_of(board, :wrong_book(2))
    == "There’s a mistake on page 3. It’s in the wrong book. [Take it out]"
  expect said_of(board, :wrong_letter(Spot { row: 2, column: 1 }))
    == "There’s a mistake on page 3. Letter 2 is wrong. [Rub it out]"
}

test "the top page's book is called a free choice only while no page is filed" {
  expect said_of(board_of("DOG COG"), :top_page(:red))
    .ends_with("either will do. Say that it’s red. [File it in red]")
  expect said_of(board_of("DOG COG", books: ".R"), :top_page(:blue))
    .ends_with("that you’ve filed, it goes in the blue book. [File it in blue]")
}
