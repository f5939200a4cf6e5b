// Chooses the hint to give, whatever state the player has got the board into.
import ./answers { keeps_marks }
import ./board { Board, Book, Move, Spot }
import ./clash { clashes }
import ./deduction { Deduction, deduce_letter, deductions, is_forced, next_deduction }
import ./puzzle { Puzzle }

pub type Hint =
  | wrong_book(row: Size)
  | wrong_letter(spot: Spot)
  // Nothing follows until the top page has a book. It's a free choice if no page has one yet.
  | top_page(book: Book)
  | step(Deduction)

pub fn Hint.move(self) -> Move {
  match self {
    :wrong_book(row) => :unfile(row)
    :wrong_letter(spot) => :erase(spot)
    :top_page(book) => :file(0, book)
    :step(deduction) => deduction.move()
  }
}

// The marks on a board that an answer doesn't have, from the top down.
fn differences(board: Board, answer: Board) -> List<Hint> {
  require board.height() == answer.height(), board.width() == answer.width()
  claim if keeps_marks(answer, board) { result.is_empty() }

  var found = List<Hint>()
  for row, book in board.books {
    if book is not none and book != answer.books[row] { found.push(:wrong_book(row)) }
    for column in 0..board.width() {
      spot = Spot { row, column }
      if board.cell(spot) != :smudged and board.cell(spot) != answer.cell(spot) {
        found.push(:wrong_letter(spot))
      }
    }
  }

  found
}

// Of the puzzle's two answers, the one that the player is closer to. In a tie, the highest page
// that they've filed is taken to be right.
fn nearer_answer(puzzle: Puzzle, board: Board) -> read Board {
  red_count = differences(board, puzzle.red_on_top).size
  blue_count = differences(board, puzzle.blue_on_top).size
  highest = board.books.find_where(book => book is not none)
  leans_blue = highest is some(row) and board.books[row] == puzzle.blue_on_top.books[row]
  if blue_count < red_count or (blue_count == red_count and leans_blue) {
    puzzle.blue_on_top
  } else {
    puzzle.red_on_top
  }
}

pub fn mistakes(puzzle: Puzzle, board: Board) -> List<Hint> {
  require board.height() == puzzle.start.height(), board.width() == puzzle.start.width()

  // A player who's on the way to either answer is never told that they've gone wrong.
  claim if keeps_marks(puzzle.red_on_top, board) or keeps_marks(puzzle.blue_on_top, board) {
    result.is_empty()
  }

  differences(board, nearer_answer(puzzle, board))
}

// Whether this rules out a book by letters that are all in plain sight.
fn is_obvious(board: Board, deduction: Deduction) -> Bool {
  :out_of_order(row, book) = deduction else return false
  var tried = copy board
  tried.play(:file(row, book))
  not clashes(tried).is_empty()
}

fn easiest_deduction(board: Board) -> Deduction? {
  claim if result is some(deduction) { is_forced(board, deduction.move()) }

  next = try next_deduction(board)
  if next is not :out_of_order(_, _) { return next }
  deductions(board).first_where(it => is_obvious(board, it)) else next
}

// Nothing can be deduced from a mistake, so one comes first. Next is the smudge that the player has
// picked, if its letter can be worked out. Returns none for a solved board.
pub fn hint_for(puzzle: Puzzle, board: Board, picked: Spot?) -> Hint? {
  require board.height() == puzzle.start.height(), board.width() == puzzle.start.width()
  claim if result is some(:step(deduction)) { is_forced(board, deduction.move()) }

  if mistakes(puzzle, board).first() is some(mistake) { return mistake }
  if picked is some(spot)
      and board.contains(spot)
      and deduce_letter(board, spot) is some(deduction) {
    return :step(deduction)
  }

  if easiest_deduction(board) is some(deduction) { return :step(deduction) }
  if board.books[0] is not none { return none }
  :top_page(try nearer_answer(puzzle, board).books[0])
}
