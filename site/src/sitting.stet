// One tab's play at one puzzle. It's a single record so that its parts can't get out of step.
// Its marks and its count may come from any save, so what acts on them claims never to panic.
import extra/undo
import ./hints/wording { Advice, advise }
import ./progress { Progress }
import ./puzzles/catalog { PuzzleId }
import ./rules/answers { is_marked_alike }
import ./rules/board { Board, Move, Spot }
import ./rules/hint { hint_for }
import ./rules/puzzle { Puzzle }

// `advice` is the latest hint, until the board changes.
pub type Sitting {
  pub readonly id: PuzzleId,
  pub readonly puzzle: Puzzle,
  pub readonly board: Board,
  pub readonly hints: Size,
  pub readonly advice: Advice? = none,
  history: undo.History<Board> = undo.History<Board>.new(),
}
  // The board is always a board of the open puzzle.
  claim @puzzle == @id.load() and @board.is_same_puzzle_as(@puzzle.start)
  claim every method { @id == old @id }

  // A hint is always about the board as it stands, and has always been counted.
  claim if @advice is some(advice) { advice.suits(@board, @puzzle.start) and @hints > 0 }

  // The count of hints falls only when the puzzle is played again, here or in another tab.
  claim every method except [play_again, follow] { @hints >= old @hints }

  // What leaves the marks alone leaves Undo, Redo and the hint alone too. That leaves out taking a
  // hint, another tab's count of them, and undo and redo, since no claim can say what History
  // holds.
  claim every method except [undo, redo, go_to, take_hint, follow] {
    if is_marked_alike(@board, old @board) { identical(self, old self) }
  }

// Takes a puzzle up where it was left.
pub fn Sitting.new(id: PuzzleId, progress: Progress) -> Sitting {
  claim result.id == id and result.hints == progress.attempt(id).hints and result.advice is none
  claim result.board == progress.attempt(id).replay(id.load().start)

  puzzle = id.load()
  attempt = progress.attempt(id)
  Sitting { id, board: attempt.replay(puzzle.start), puzzle, hints: attempt.hints }
}

pub fn Sitting.can_undo(self) -> Bool { @history.can_undo() and not @board.is_solved() }

pub fn Sitting.can_redo(self) -> Bool { @history.can_redo() }

// A solved board takes no more moves, and a mark that's already there isn't made again.
pub fn Sitting.play(edit self, move: Move) -> Bool {
  spec was = old @board
  claim result == (not was.keeps_the_rules() and was.allows(move) and not was.follows(was, move))
  claim if result { @board.follows(was, move) } else { identical(self, old self) }
  claim @hints == old @hints
  claim never panics

  var next = copy @board
  if @board.is_solved() or not next.play(move) or next.has_same_marks_as(@board) { return false }
  @history.record(replace(edit @board, next))
  @advice = none
  true
}

pub fn Sitting.undo(edit self) -> Bool {
  claim @hints == old @hints

  var earlier = copy @board
  if not @can_undo() or not @history.undo(edit earlier) { return false }
  @go_to(earlier)
  true
}

pub fn Sitting.redo(edit self) -> Bool {
  claim @hints == old @hints

  var later = copy @board
  if not @history.redo(edit later) { return false }
  @go_to(later)
  true
}

// No claim can say what a History holds, so a board that comes out of one is checked.
fn Sitting.go_to(edit self, take board: Board) {
  require board.is_same_puzzle_as(@puzzle.start)

  @board = board
  @advice = none
}

// This can be undone, so it needs no question first. The hints that were taken still count.
// Returns false for a blank board, and for a solved one, which can only be played again.
pub fn Sitting.start_over(edit self) -> Bool {
  claim result == not (old @board.keeps_the_rules() or old @board.has_no_marks())
  claim if result { @board.has_no_marks() } else { identical(self, old self) }
  claim @hints == old @hints
  claim never panics

  if @board.is_solved() or @board.has_same_marks_as(@puzzle.start) { return false }
  @history.record(replace(edit @board, @puzzle.start))
  @advice = none
  true
}

// Begins a fresh attempt at a solved puzzle. Returns false if it isn't solved.
pub fn Sitting.play_again(edit self) -> Bool {
  claim result == old @board.keeps_the_rules()
  claim if result { @board.has_no_marks() and @hints == 0 } else { identical(self, old self) }
  claim never panics

  if not @board.is_solved() { return false }
  @history.clear()
  @board = copy @puzzle.start
  @hints = 0
  @advice = none
  true
}

// Looking at the same hint again is free. A count that a save has put at the largest Size stays
// there, since a larger one couldn't be read back.
pub fn Sitting.take_hint(edit self, picked: Spot?) {
  spec fresh = hint_for(old @puzzle, old @board, picked)
  spec is_new = fresh is not none and fresh != old @advice?.hint
  claim if fresh is some(hint) { @advice?.hint == hint }
  claim @hints == min(old @hints + Int(is_new), Size.largest())
  claim @board == old @board
  claim never panics

  advice = advise(@puzzle, @board, picked) else return
  if @advice?.hint != advice.hint { @hints.increment_capped() }
  @advice = advice
}

// Takes in what another tab has saved. Returns false if that leaves the marks as they are, as play
// on a different puzzle does, and then nothing is disturbed. `progress` has this tab's unsaved
// hints too, so a lower count means that the puzzle has been played again.
pub fn Sitting.follow(edit self, progress: Progress) -> Bool {
  claim is_marked_alike(@board, progress.attempt(@id).replay(@puzzle.start))
  claim @hints == progress.attempt(@id).hints
  claim if not result {
    @board == old @board and @advice == old @advice and @hints >= old @hints
  }

  claim never panics

  attempt = progress.attempt(@id)
  saved = attempt.replay(@puzzle.start)
  if saved.has_same_marks_as(@board) and attempt.hints >= @hints {
    @hints = attempt.hints
    return false
  }

  @history.clear()
  @board = saved
  @hints = attempt.hints
  @advice = none
  true
}
