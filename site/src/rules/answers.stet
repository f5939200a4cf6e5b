// What it means for one board to be an answer to another. Only claims and proofs use this.
import ./board { Board, Move }

// Whether this is a solved board that keeps every mark on `board`.
pub spec fn answers(answer: Board, board: Board) -> Bool {
  answer.keeps_the_rules() and keeps_marks(answer, board)
}

pub spec fn keeps_marks(later: Board, board: Board) -> Bool {
  later.is_same_puzzle_as(board)
    and (every row, book in board.books { book is none or later.books[row] == book })
    and every at, column in board.columns {
      every row, cell in column.cells { cell == :smudged or later.columns[at].cells[row] == cell }
    }
}

// Whether two boards have every row in the same book, and the same letter in every cell.
pub spec fn is_marked_alike(first: Board, second: Board) -> Bool {
  first.books == second.books
    and first.width() == second.width()
    and every at, column in first.columns { column.cells == second.columns[at].cells }
}

// Whether a board has the mark that this move makes.
pub fn shows(board: Board, move: Move) -> Bool {
  match move {
    :file(row, book) => row < board.height() and board.books[row] == book
    :write(spot, letter) => board.contains(spot) and board.cell(spot) == :written(letter)
    :unfile(_) | :erase(_) => false
  }
}

// Whether this move fills in something that's still open.
pub spec fn is_open(board: Board, move: Move) -> Bool {
  match move {
    :file(row, _) => row < board.height() and board.books[row] is none
    :write(spot, _) => board.contains(spot) and board.cell(spot) == :smudged
    :unfile(_) | :erase(_) => false
  }
}

// Whether the marks so far can be kept, and the rest filled in so as to solve the board.
pub spec fn can_be_finished(board: Board) -> Bool {
  any answer: Board { answers(answer, board) }
}
