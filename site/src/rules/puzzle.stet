// A puzzle is a smudged grid that reasoning alone can finish.
import ./answers { answers, can_be_finished, is_marked_alike, keeps_marks }
import ./board { Board, Book }
import ./deduction { Deduction, next_deduction }

// `steps` are the deductions that led to `answer`, in order.
pub data Solution { answer: Board, steps: List<Deduction> }

// Finishes a board without guessing, or returns none if that can't be done.
pub fn solve(board: Board) -> Solution? {
  claim if result is some(solution) { answers(solution.answer, board) }

  // The board has no answer but this one.
  claim if result is some(solution) {
    every other: Board {
      if answers(other, board) { is_marked_alike(other, solution.answer) }
    }
  }

  var current = copy board, steps = List<Deduction>()
  while next_deduction(current) is some(deduction) {
    invariant keeps_marks(current, board)
    invariant every other: Board {
      if answers(other, board) { answers(other, current) }
    }

    if not current.play(deduction.move()) { return none }
    steps.push(deduction)
  }

  if current.is_solved() { Solution { answer: current, steps } } else { none }
}

// Nothing but their color tells the two books apart, so the top row may be in either.
pub type Puzzle {
  pub readonly start: Board,
  pub readonly red_on_top: Board,
  pub readonly blue_on_top: Board,
}
  // A puzzle has an answer for each book that its top row could be in, and it has no others.
  claim is_only_answer(@red_on_top, @start, :red) and is_only_answer(@blue_on_top, @start, :blue)
  // Those two are one answer, with the colors exchanged.
  claim are_mirrored(@red_on_top, @blue_on_top)
  claim @start.has_no_marks()

spec fn are_mirrored(first: Board, second: Board) -> Bool {
  first.height() == second.height()
    and first.width() == second.width()
    and (every row, book in first.books { book != second.books[row] })
    and every at, column in first.columns { column.cells == second.columns[at].cells }
}

spec fn is_only_answer(answer: Board, start: Board, top: Book) -> Bool {
  start.height() > 0 and answers(answer, start) and answer.books[0] == top and every other: Board {
    if answers(other, start) and other.books[0] == top { is_marked_alike(other, answer) }
  }
}

fn answer_with_top_in(book: Book, start: Board) -> Board? {
  claim if result is some(answer) { is_only_answer(answer, start, book) }

  if start.books.first() != some(none) { return none }
  var opened = copy start
  opened.play(:file(0, book))
  (try solve(opened)).answer
}

// Reads a line of headings such as "BAlD BaND", in which the small letters are the smudged ones.
pub fn Puzzle.parse(line: Str) -> Puzzle? {
  start = try Board.parse(line.words().list().map(word => Text(word)))
  red_on_top = try answer_with_top_in(:red, start)
  blue_on_top = try answer_with_top_in(:blue, start)
  prove answers(red_on_top.mirrored(), start)
  Puzzle { start, red_on_top, blue_on_top }
}

// Marks can be finished only in the ways that the puzzle can.
pub proof fn has_no_third_answer(puzzle: Puzzle, board: Board) {
  require board.is_same_puzzle_as(puzzle.start)
  claim every answer: Board {
    if answers(answer, board) {
      keeps_marks(
        if answer.books[0] == :red { puzzle.red_on_top } else { puzzle.blue_on_top },
        board,
      )
    }
  } by {
    prove answers(answer, puzzle.start)
    prove is_marked_alike(answer, puzzle.red_on_top) or is_marked_alike(answer, puzzle.blue_on_top)
  }

  claim can_be_finished(board)
    == (keeps_marks(puzzle.red_on_top, board) or keeps_marks(puzzle.blue_on_top, board))
}
