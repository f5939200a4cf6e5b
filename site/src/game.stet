// The puzzle that's open, and the marks that the player has made on it.
import ./puzzles/catalog { first_puzzle }
import ./rules/board { Book, Move }
import ./rules/clash

pub var id = first_puzzle
pub live puzzle = @id.load()
pub var board = copy @puzzle.start

pub live is_solved = @board.is_solved()
pub live clashes = clash.clashes(@board)

pub fn play(move: Move) {
  if not @is_solved { @board.play(move) }
}

pub fn start_over() { @board = copy @puzzle.start }

// Files a page in a book, or takes it out again if it's already there.
pub fn toggle_book(row: Size, book: Book) {
  play(if @board.books[row] == book { :unfile(row) } else { :file(row, book) })
}
