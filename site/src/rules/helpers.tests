import ./board { Board, Move, Spot }
import ./column { Letter }

// Builds a board from headings such as "BAlD", in which the small letters are smudged. `books` has
// an R, a B or a dot for each row.
pub fn board_of(headings: Str, books: Str = "") -> Board {
  var board =
    Board.parse(headings.words().list().map(word => Text(word))) else panic("bad headings")
  for row, mark in books.bytes {
    if mark != '.' {
      board.play(:file(row, if mark == 'R' { :red } else { :blue }))
    }
  }

  board
}

pub fn write(row: Size, column: Size, letter: Letter) -> Move {
  :write(Spot { row, column }, letter)
}

// The moves that would make all of a board's marks.
pub fn marks_on(board: Board) -> List<Move> {
  var marks = List<Move>()
  for row, filed in board.books {
    if filed is some(book) { marks.push(:file(row, book)) }
    for at, column in board.columns {
      if column.cells[row] is :written(letter) { marks.push(write(row, at, letter)) }
    }
  }

  marks
}
