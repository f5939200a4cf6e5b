// One tab's play at one puzzle. It's a single record so that its parts can't get out of step.
// Its marks and its count may come from any save, so what acts on them claims never to panic.
import extra/undo
import ./hints/wording { ExplainedHint, explained_hint_for }
import ./progress { Progress }
import ./puzzles/catalog { PuzzleId }
import ./rules/answers { is_marked_alike }
import ./rules/board { Board, Move, Spot }
import ./rules/hint { hint_for }
import ./rules/puzzle { Puzzle }
import ./rules/tiles { Tile, Tiles, pressed_tile_is_used }
import ./rules/worksheet { Step, Worksheet }

part version

// `latest_hint` lasts until a book or a letter changes or the count falls, even if its card is
// closed. `sheet`, `hints` and `arrival` are the present Version, and `history` has the others.
pub type Sitting {
  pub readonly id: PuzzleId,
  pub readonly puzzle: Puzzle,
  pub readonly sheet: Worksheet,
  pub readonly tiles: Tiles,
  pub readonly hints: Size,
  pub readonly latest_hint: ExplainedHint? = none,
  arrival: Arrival = :played,
  history: undo.History<Version> = undo.History<Version>.new(),
}
  // The board is always a board of the open puzzle.
  claim @puzzle == @id.load() and @sheet.board.is_same_puzzle_as(@puzzle.start)
  claim every method { @id == old @id }

  // The used tiles are the letters that are written, and each stays for as long as its letter does.
  claim @tiles.is_true_of(@sheet.board)
  claim every method { @tiles.has_kept_places(old @tiles, @sheet.board) }

  // A hint is always about the board as it stands, and has always been counted.
  claim if @latest_hint is some(given) { given.suits(@sheet.board, @puzzle.start) and @hints > 0 }

  // The count of hints falls only when the puzzle is started over or played again, here or in
  // another tab.
  claim every method except [start_over, redo, play_again, follow, advance_to, go_to] {
    @hints >= old @hints
  }

  // Nothing that a hint gave is left in sight once it no longer counts.
  claim every method except [follow, advance_to, go_to] {
    if @hints < old @hints { @sheet.has_nothing_on_it() and @latest_hint is none }
  }

  // Start over is the latest step only while the sheet is as it left it.
  claim if @arrival is :started_over(_) { @sheet.has_nothing_on_it() }

  // What changes no book and no letter, and clears no hints, leaves the hint as it is, and the
  // board that it's chosen by.
  claim every method except [take_hint, follow] {
    if is_marked_alike(@sheet.board, old @sheet.board) and @hints >= old @hints {
      @latest_hint == old @latest_hint and @sheet.board == old @sheet.board
    }
  }

  // What leaves the whole sheet and the count alone leaves Undo and Redo alone too. That leaves out
  // taking a hint, another tab's count of them, and undo and redo, since no claim can say what
  // History holds.
  claim every method except [undo, redo, go_to, advance_to, take_hint, follow] {
    if @sheet.is_like(old @sheet) and @hints == old @hints { identical(self, old self) }
  }

// Takes a puzzle up where it was left.
pub fn Sitting.new(id: PuzzleId, progress: Progress) -> Sitting {
  claim result.id == id
    and result.hints == progress.attempt(id).hints
    and result.latest_hint is none
  claim result.sheet == progress.attempt(id).restore(id.load().start)

  puzzle = id.load()
  attempt = progress.attempt(id)
  sheet = attempt.restore(puzzle.start)
  Sitting { id, tiles: Tiles(sheet.board), sheet, puzzle, hints: attempt.hints }
}

pub fn Sitting.can_undo(self) -> Bool { @history.can_undo() and not @sheet.board.is_solved() }

pub fn Sitting.can_redo(self) -> Bool { @history.can_redo() }

// A solved board can only be played again.
pub fn Sitting.can_start_over(self) -> Bool {
  claim result
    == (not @sheet.board.keeps_the_rules() and (not @sheet.has_nothing_on_it() or @hints > 0))

  not @sheet.board.is_solved() and (not @sheet.is_like(Worksheet(@puzzle.start)) or @hints > 0)
}

// A solved board takes no more moves, and a mark that's already there isn't made again.
// `pressed` is the tile that a letter is written with, if it's written with one.
pub fn Sitting.play(edit self, move: Move, pressed: Tile? = none) -> Bool {
  spec was = old @sheet.board
  claim result == (not was.keeps_the_rules() and was.allows(move) and not was.follows(was, move))
  claim if result { @sheet.board.follows(was, move) } else { identical(self, old self) }
  claim @hints == old @hints and @sheet.notes == old @sheet.notes
  claim @sheet.trial == if @sheet.board.keeps_the_rules() { none } else { old @sheet.trial }

  // A spare tile that's put in a smudge is the one that's used there.
  spec is_put = pressed is some(it) and (old @tiles).row_using(it) is none and it.writes(move, was)
  claim if result and is_put and pressed is some(tile) { @tiles.row_using(tile) == move.row() }
  claim never panics

  var next = copy @sheet
  if @sheet.board.is_solved() or not next.play(move) or next.is_like(@sheet) { return false }
  @advance_to(Version { sheet: next, hints: @hints }, pressed)
  proof if is_put and pressed is some(tile) {
    pressed_tile_is_used(old @tiles, was, @tiles, @sheet.board, tile, move)
  }

  true
}

// Rubs out the letter that a used tile stands for.
pub fn Sitting.take_back(edit self, tile: Tile) -> Bool {
  spec was = old @sheet.board
  spec home = (old @tiles).row_using(tile)
  claim result == (home is not none and not was.keeps_the_rules())
  claim if result and home is some(row) {
    @sheet.board.follows(was, :erase(Spot { row, column: tile.column }))
  } else {
    identical(self, old self)
  }

  claim never panics

  row = @tiles.row_using(tile) else return false
  @play(:erase(Spot { row, column: tile.column }))
}

pub fn Sitting.take_step(edit self, step: Step) -> Bool {
  claim result == (old @sheet).allows(step)
  claim if result { @sheet.follows(old @sheet, step) } else { identical(self, old self) }
  claim @hints == old @hints
  claim never panics

  var next = copy @sheet
  if not next.take_step(step) { return false }
  @advance_to(Version { sheet: next, hints: @hints })
  true
}

// This can be undone, so it needs no question first.
pub fn Sitting.start_over(edit self) -> Bool {
  claim result == (old self).can_start_over()
  claim if result {
    @sheet.has_nothing_on_it()
      and @hints == 0
      and @latest_hint is none
      and @arrival == :started_over(old @hints)
  } else {
    identical(self, old self)
  }

  claim never panics

  if not @can_start_over() { return false }
  @advance_to(@version().start_over(@puzzle.start))
  true
}

pub fn Sitting.undo(edit self) -> Bool {
  spec returned = if result and (old @arrival) is :started_over(cleared) { cleared } else { 0 }
  claim @hints == min(old @hints + returned, Size.largest())

  var earlier = @version()
  if not @can_undo() or not @history.undo(edit earlier) { return false }
  @go_to(@version().undo_to(earlier))
  true
}

pub fn Sitting.redo(edit self) -> Bool {
  claim @hints == old @hints
    or (result and @arrival is :started_over(cleared) and cleared == old @hints - @hints)

  var later = @version()
  if not @history.redo(edit later) { return false }
  @go_to(@version().redo_to(later))
  true
}

// Begins a fresh attempt at a solved puzzle. Returns false if it isn't solved.
pub fn Sitting.play_again(edit self) -> Bool {
  claim result == old @sheet.board.keeps_the_rules()
  claim if result { @sheet.has_nothing_on_it() and @hints == 0 } else { identical(self, old self) }
  claim never panics

  if not @sheet.board.is_solved() { return false }
  @history.clear()
  @go_to(Version { sheet: Worksheet(@puzzle.start), hints: 0 })
  true
}

// Looking at the same hint again is free. A count that a save has put at the largest Size stays
// there, since a larger one couldn't be read back.
pub fn Sitting.take_hint(edit self, picked: Spot?) {
  spec fresh = hint_for(old @puzzle, old @sheet.board, picked)
  spec is_new = fresh is not none and fresh != old @latest_hint?.hint
  claim if fresh is some(hint) { @latest_hint?.hint == hint }
  claim @hints == min(old @hints + Int(is_new), Size.largest())
  claim @sheet == old @sheet
  claim never panics

  given = explained_hint_for(@puzzle, @sheet.board, picked) else return
  if @latest_hint?.hint != given.hint { @hints.increment_capped() }
  @latest_hint = given
}

// Takes in what another tab has saved. Returns false if that leaves the books and letters as they
// are, as play on a different puzzle does, and then the hint isn't disturbed. `progress` has this
// tab's unsaved hints too, so a lower count means that the puzzle has been begun again.
pub fn Sitting.follow(edit self, progress: Progress) -> Bool {
  claim @sheet.is_like(progress.attempt(@id).restore(@puzzle.start))
  claim @hints == progress.attempt(@id).hints
  claim result == (not is_marked_alike(@sheet.board, old @sheet.board) or @hints < old @hints)
  claim if not result {
    @sheet.board == old @sheet.board and @latest_hint == old @latest_hint
  }

  claim never panics

  attempt = progress.attempt(@id)
  saved = attempt.restore(@puzzle.start)
  if attempt.hints < @hints or not saved.is_like(@sheet) {
    @history.clear()
    @arrival = :played
  }

  @go_to(Version { sheet: saved, hints: attempt.hints, arrival: @arrival })
}

fn Sitting.version(self) -> Version { Version { sheet: @sheet, hints: @hints, arrival: @arrival } }

// Makes a change as one step for Undo.
fn Sitting.advance_to(edit self, next: Version, pressed: Tile? = none) {
  proved require next.sheet.board.is_same_puzzle_as(@puzzle.start)

  @history.record(@version())
  @go_to(next, pressed)
}

// Every change of the sheet comes through here. Returns true if a book or a letter changed or the
// count fell, which puts the latest hint away.
fn Sitting.go_to(edit self, next: Version, pressed: Tile? = none) -> ignorable Bool {
  // No claim can say what a History holds, so a board that comes out of one is checked.
  require next.sheet.board.is_same_puzzle_as(@puzzle.start)
  claim @sheet.is_like(next.sheet) and @hints == next.hints and @arrival == next.arrival
  claim result == (not is_marked_alike(@sheet.board, old @sheet.board) or @hints < old @hints)

  is_disturbed = @sheet.become(next.sheet) or next.hints < @hints
  if is_disturbed { @latest_hint = none }
  @tiles.follow(@sheet.board, pressed)
  @hints = next.hints
  @arrival = next.arrival
  is_disturbed
}
