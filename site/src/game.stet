// The puzzle that's open, and the marks that the player has made on it.
import router
import storage
import extra/undo
import ./hand
import ./progress { Progress }
import ./puzzles/catalog { PuzzleId, first_puzzle }
import ./rules/board { Board, Book, Move }
import ./rules/clash

live saved = storage.slot("progress", Progress(), on.outside_change: follow_other_tab())
pub live progress = @saved.value

pub var id = PuzzleId.parse(router.query("puzzle") else "")
  else PuzzleId.parse(@progress.latest)
  else first_puzzle

pub live puzzle = @id.load()
pub var board = saved_board()
pub var hints = @progress.attempt(@id).hints

var history = undo.History<Board>.new()

// This goes up whenever the board changes.
pub var revision = 0

pub live is_solved = @board.is_solved()
pub live can_undo = @history.can_undo() and not @is_solved
pub live can_redo = @history.can_redo()
pub live clashes = clash.clashes(@board)

fn saved_board() -> Board { @progress.attempt(@id).replay(@puzzle.start) }

fn save() {
  (open_id, marked, hint_count) = (@id, @board, @hints)
  @saved.change(it => it.record(open_id, marked, hint_count))
}

fn changed() {
  @revision += 1
  save()
}

fn resume() {
  hand.let_go()
  @history.clear()
  @board = saved_board()
  @hints = @progress.attempt(@id).hints
  @revision += 1
}

// Play on a different puzzle in another tab shouldn't disturb this one.
fn follow_other_tab() {
  @hints = @progress.attempt(@id).hints
  if not saved_board().has_same_marks_as(@board) { resume() }
}

pub fn open(chosen: PuzzleId) {
  @id = chosen
  resume()
  save()
  router.replace("?puzzle={chosen.slug()}")
}

pub fn play(move: Move) {
  before = copy @board
  if @is_solved or not @board.play(move) { return }
  @history.record(before)
  changed()
}

pub fn undo_move() {
  if @can_undo and @history.undo(edit @board) { changed() }
}

pub fn redo_move() {
  if @history.redo(edit @board) { changed() }
}

// This can be undone, so it needs no question first. The hints that were taken still count.
pub fn start_over() {
  @history.record(replace(edit @board, @puzzle.start))
  changed()
}

// Begins a fresh attempt at a solved puzzle.
pub fn play_again() {
  hand.let_go()
  @history.clear()
  @hints = 0
  @board = copy @puzzle.start
  @revision += 1
  open_id = @id
  @saved.change(it => it.begin_again(open_id))
}

pub fn count_hint() {
  @hints += 1
  save()
}

// Files a page in a book, or takes it out again if it's already there.
pub fn toggle_book(row: Size, book: Book) {
  play(if @board.books[row] == book { :unfile(row) } else { :file(row, book) })
}
