import ./board { Board, Move, Spot }
import ./column { Letter }

// Builds a board from headings such as "BAlD", in which the small letters are smudged. `books` has
// an R, a B or a dot for each row.
pub fn board_of(headings: Str, books: Str = "") -> Board {
  var board =
    Board.parse(headings.words().list().map(word => Text(word))) else panic("bad headings")
  for row, mark in books.bytes {
    if mark != '.' {
      board.play(:file(row, if mark == 'R' { :red } else { :blue }))
    }
  }

  board
}

pub fn write(row: Size, column: Size, letter: Letter) -> Move {
  :write(Spot { row, column }, letter)
}
