// The puzzle that's open, and the marks that the player has made on it.
import router
import storage
import widgets/toasts
import ./hand
import ./puzzles/catalog { PuzzleId, first_puzzle }
import ./rules/board { Book, Move, Spot }
import ./rules/clash
import ./rules/tiles { Tile }
import ./rules/worksheet { Step }
import ./saving
import ./sitting { Sitting }

live other_tabs = storage.watch(saving.key, on.outside_change: catch_up())

pub live progress = saving.progress

// What the address asked for when the page opened.
var first_asked = router.query("puzzle")

var sitting = Sitting(first_to_open(), @progress)

pub live id = @sitting.id
pub live puzzle = @sitting.puzzle
pub live sheet = @sitting.sheet
pub live board = @sitting.sheet.board
pub live tiles = @sitting.tiles
pub live hints = @sitting.hints
pub live advice = @sitting.advice
pub live is_solved = @board.is_solved()
pub live is_trying = @sheet.trial is not none
pub live can_undo = @sitting.can_undo()
pub live can_redo = @sitting.can_redo()
pub live can_start_over = @sitting.can_start_over()
pub live clashes = clash.clashes(@board)

// The count that's shown is the one that's recorded, and so the one that decides the star.
tested claim @hints == @progress.attempt(@id).hints

// A reload never changes the puzzle.
tested claim router.query("puzzle") == @id.slug()

fn first_to_open() -> PuzzleId {
  PuzzleId.parse(@first_asked else "") else PuzzleId.parse(@progress.latest) else first_puzzle
}

// After a crash, which puzzle was the latest isn't known until a moment after the page opens.
task open_latest {
  if PuzzleId.parse(@first_asked else "") is not none { return }
  await saving.wait_for_recovery()
  catch_up()
  latest = first_to_open()
  if latest != @id and not saving.has_recorded {
    hand.start_afresh()
    @sitting = Sitting(latest, @progress)
  }

  if @first_asked is not none {
    text = "There’s no such puzzle, so {@id.title()} was opened instead."
    toasts.show(text, kind: :warning, duration: 0s)
  }
}

task keep_address {
  restart on @id, router.url

  if router.query("puzzle") != @id.slug() { router.replace("?puzzle={@id.slug()}") }
}

fn save() { saving.record(@sitting) }

// A save replaces the whole board, so a change has to start from the newest one, even if this tab
// hasn't been told of it yet.
fn catch_up() {
  if saving.read_again() and @sitting.follow(@progress) { hand.let_go() }
}

pub fn open(chosen: PuzzleId) {
  catch_up()
  hand.start_afresh()
  if chosen != @id { @sitting = Sitting(chosen, @progress) }
  save()
}

pub fn play(move: Move, pressed: Tile? = none) {
  catch_up()
  if @sitting.play(move, pressed) { save() }
}

pub fn take_back(tile: Tile) {
  catch_up()
  if @sitting.take_back(tile) { save() }
}

pub fn take_step(step: Step) {
  catch_up()
  if @sitting.take_step(step) { save() }
}

// Rubs out a smudge's letter, or its notes if it has no letter.
pub fn rub_out(spot: Spot) {
  catch_up()
  if @sitting.play(:erase(spot)) or @sitting.take_step(:clear_notes(spot)) { save() }
}

pub fn undo_move() {
  catch_up()
  if @sitting.undo() { save() }
}

pub fn redo_move() {
  catch_up()
  counted = @sitting.hints
  if not @sitting.redo() { return }
  if @sitting.hints < counted { saving.begin_again(@sitting) } else { save() }
}

pub fn start_over() {
  catch_up()
  if @sitting.start_over() { saving.begin_again(@sitting) }
}

pub fn play_again() {
  catch_up()
  if not @sitting.play_again() { return }
  hand.start_afresh()
  saving.begin_again(@sitting)
}

pub fn take_hint(picked: Spot?) {
  catch_up()
  @sitting.take_hint(picked)
  save()
}

// Files a page in a book, or takes it out again if it's already there.
pub fn toggle_book(row: Size, book: Book) {
  play(if @board.books[row] == book { :unfile(row) } else { :file(row, book) })
}
