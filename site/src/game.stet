// What the views read of the open puzzle, and what the player can do to it.
import ./current
import ./hand
import ./rules/board { Book, Move, Spot }
import ./rules/clash
import ./rules/tiles { Tile }
import ./rules/worksheet { Step }
import ./saving

pub live progress = saving.progress
pub live id = current.sitting.id
pub live puzzle = current.sitting.puzzle
pub live sheet = current.sitting.sheet
pub live board = current.sitting.sheet.board
pub live tiles = current.sitting.tiles
pub live hints = current.sitting.hints
pub live latest_hint = current.sitting.latest_hint
pub live is_solved = @board.is_solved()
pub live is_trying = @sheet.trial is not none
pub live can_undo = current.sitting.can_undo()
pub live can_redo = current.sitting.can_redo()
pub live can_start_over = current.sitting.can_start_over()
pub live clashes = clash.clashes(@board)

pub fn play(move: Move, pressed: Tile? = none) { current.change(it => it.play(move, pressed)) }

// Files a page in a book, or takes it out again if it's already there.
pub fn toggle_book(row: Size, book: Book) {
  play(if @board.books[row] == book { :unfile(row) } else { :file(row, book) })
}

pub fn take_back(tile: Tile) { current.change(it => it.take_back(tile)) }

pub fn take_step(step: Step) { current.change(it => it.take_step(step)) }

// Rubs out a smudge's letter, or its notes if it has no letter.
pub fn rub_out(spot: Spot) {
  current.change(it => it.play(:erase(spot)) or it.take_step(:clear_notes(spot)))
}

pub fn undo_move() { current.change(it => it.undo()) }

pub fn redo_move() { current.change(it => it.redo()) }

pub fn start_over() { current.change(it => it.start_over()) }

pub fn play_again() {
  if current.change(it => it.play_again()) { hand.start_afresh() }
}

// Even a hint that's free is saved, along with whatever was waiting for room.
pub fn take_hint(picked: Spot?) {
  current.change(it => {
    it.take_hint(picked)
    true
  })
}
