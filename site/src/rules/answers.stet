// What it means for one board to be an answer to another. Only claims and proofs use this.
import ./board { Board, Move, Spot }
import ./column { Cell, Letter }

// Whether this is a solved board that keeps every mark on `board`.
pub spec fn answers(answer: Board, board: Board) -> Bool {
  answer.keeps_the_rules() and keeps_marks(answer, board)
}

pub spec fn keeps_marks(later: Board, board: Board) -> Bool {
  later.is_same_puzzle_as(board)
    and (every row, book in board.books { book is none or later.books[row] == book })
    and every at, column in board.columns {
      every row, cell in column.cells { cell == :smudged or later.columns[at].cells[row] == cell }
    }
}

// Whether two boards have every row in the same book, and the same letter in every cell.
pub spec fn is_marked_alike(first: Board, second: Board) -> Bool {
  first.books == second.books
    and first.width() == second.width()
    and every at, column in first.columns { column.cells == second.columns[at].cells }
}

// Whether a board has the mark that this move makes.
pub fn shows(board: Board, move: Move) -> Bool {
  match move {
    :file(row, book) => row < board.height() and board.books[row] == book
    :write(spot, letter) => board.contains(spot) and board.cell(spot) == :written(letter)
    :unfile(_) | :erase(_) => false
  }
}

// Whether this move fills in something that's still open.
pub spec fn is_open(board: Board, move: Move) -> Bool {
  match move {
    :file(row, _) => row < board.height() and board.books[row] is none
    :write(spot, _) => board.contains(spot) and board.cell(spot) == :smudged
    :unfile(_) | :erase(_) => false
  }
}

// Where a board has a smudge, its answer has one of that column's spare letters.
pub proof fn smudge_takes_a_spare(answer: Board, board: Board, spot: Spot) {
  require answers(answer, board), board.contains(spot), board.cell(spot) == :smudged
  claim answer.cell(spot) is :written(letter) and board.columns[spot.column].spare.has(letter)

  cells = board.columns[spot.column].cells
  if answer.cell(spot) is :written(letter) {
    more_are_written(cells, answer.columns[spot.column].cells, spot.row, letter)
  }
}

// If a column keeps every copy of a letter, and gains one at `row`, then it has more of them.
proof fn more_are_written(before: [Cell], after: [Cell], row: Int, letter: Letter) {
  require before.size == after.size, 0 <= row
  require every at, cell in before { cell == :smudged or after[at] == cell }
  require row >= before.size or (before[row] == :smudged and after[row] == :written(letter))
  claim before.count_of(:written(letter)) + Int(row < before.size)
    <= after.count_of(:written(letter))

  last = before.size - 1
  if last >= 0 { more_are_written(before[..last], after[..last], row, letter) }
}
