// The puzzle that's open, and the marks that the player has made on it.
import router
import ./hand
import ./puzzles/catalog { PuzzleId, first_puzzle }
import ./rules/board { Book, Move }
import ./rules/clash

pub var id = PuzzleId.parse(router.query("puzzle") else "") else first_puzzle
pub live puzzle = @id.load()
pub var board = copy @puzzle.start

// This goes up whenever the board changes.
pub var revision = 0

pub live is_solved = @board.is_solved()
pub live clashes = clash.clashes(@board)

pub fn play(move: Move) {
  if not @is_solved and @board.play(move) { @revision += 1 }
}

pub fn open(chosen: PuzzleId) {
  @id = chosen
  start_over()
  router.replace("?puzzle={chosen.slug()}")
}

pub fn start_over() {
  hand.let_go()
  @board = copy @puzzle.start
  @revision += 1
}

// Files a page in a book, or takes it out again if it's already there.
pub fn toggle_book(row: Size, book: Book) {
  play(if @board.books[row] == book { :unfile(row) } else { :file(row, book) })
}
