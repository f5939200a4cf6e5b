// The puzzle that's open, and the marks that the player has made on it.
import json
import router
import storage
import ./hand
import ./progress { Progress }
import ./puzzles/catalog { PuzzleId, first_puzzle }
import ./rules/board { Book, Move, Spot }
import ./rules/clash
import ./sitting { Sitting }

// The first releases saved in :local, which stands in until there's something newer.
var inherited = json.try_decode<Progress>(Storage.get(:local, "progress") else "") else Progress()

// :unsent is the one area that outlasts a browser that's killed.
live saved =
  storage.slot("progress", @inherited, area: :unsent, on.outside_change: follow_other_tab())

pub live progress = @saved.value

var sitting = Sitting(first_to_open(), @progress)

pub live id = @sitting.id
pub live puzzle = @sitting.puzzle
pub live board = @sitting.board
pub live hints = @sitting.hints
pub live advice = @sitting.advice
pub live is_solved = @board.is_solved()
pub live can_undo = @sitting.can_undo()
pub live can_redo = @sitting.can_redo()
pub live clashes = clash.clashes(@board)

fn first_to_open() -> PuzzleId {
  PuzzleId.parse(router.query("puzzle") else "")
    else PuzzleId.parse(@progress.latest)
    else first_puzzle
}

fn save() {
  now = @sitting
  (open_id, marked, hint_count) = (now.id, now.board, now.hints)
  @saved.change(it => it.record(open_id, marked, hint_count))
}

fn follow_other_tab() {
  if @sitting.follow(@progress) { hand.let_go() }
}

// A save replaces the whole board, so a change has to start from the newest one, even if this tab
// hasn't been told of it yet.
fn catch_up() { @saved.read_again() }

pub fn open(chosen: PuzzleId) {
  catch_up()
  hand.let_go()
  if chosen != @id { @sitting = Sitting(chosen, @progress) }
  save()
  router.replace("?puzzle={chosen.slug()}")
}

pub fn play(move: Move) {
  catch_up()
  if @sitting.play(move) { save() }
}

pub fn undo_move() {
  catch_up()
  if @sitting.undo() { save() }
}

pub fn redo_move() {
  catch_up()
  if @sitting.redo() { save() }
}

pub fn start_over() {
  catch_up()
  if @sitting.start_over() { save() }
}

pub fn play_again() {
  catch_up()
  if not @sitting.play_again() { return }
  hand.let_go()
  open_id = @id
  @saved.change(it => it.begin_again(open_id))
}

pub fn take_hint(picked: Spot?) {
  catch_up()
  @sitting.take_hint(picked)
  save()
}

// Files a page in a book, or takes it out again if it's already there.
pub fn toggle_book(row: Size, book: Book) {
  play(if @board.books[row] == book { :unfile(row) } else { :file(row, book) })
}
