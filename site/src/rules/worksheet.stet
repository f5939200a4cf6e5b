// The board, with the player's working beside it. Tiles, clashes and hints are given only the
// board, so nothing else here can affect them.
import ./answers { is_marked_alike }
import ./board { Board, Move, Spot }
import ./column { Letter }

pub data Note { spot: Spot, letter: Letter }

// What can be done besides making a move.
pub type Step = toggle_note(Note) | clear_notes(Spot)

// `notes` includes those that a written letter hides.
pub type Worksheet { pub readonly board: Board, pub readonly notes: Set<Note> }
  // A note is always in a smudge, and is one of its column's listed letters.
  claim every note in @notes {
    @board.contains(note.spot)
      and @board.cell(note.spot) is not :printed(_)
      and @board.columns[note.spot.column].listed.has(note.letter)
  }

// Leaves out any note that the board has no place for.
pub fn Worksheet.new(take board: Board, notes: [Note] = []) -> Worksheet {
  claim result.board == old board
  claim every note: Note {
    result.notes.has(note) == (notes.has(note) and has_place_for(note, result.board))
  }

  Worksheet { notes: Set.of(notes.filter(note => has_place_for(note, board))), board }
}

fn has_place_for(note: Note, board: Board) -> Bool {
  board.contains(note.spot)
    and board.cell(note.spot) is not :printed(_)
    and board.columns[note.spot.column].listed.has(note.letter)
}

pub fn Worksheet.is_open(self, spot: Spot) -> Bool {
  @board.contains(spot) and @board.cell(spot) == :smudged
}

// A smudge's notes, even if a letter hides them.
pub fn Worksheet.notes_at(self, spot: Spot) -> List<Letter> {
  claim every letter: Letter { result.has(letter) == @notes.has(Note { spot, letter }) }
  claim every at in 1..result.size { result[at - 1] < result[at] }

  var letters = List<Letter>()
  for letter in u8('A')..='Z' {
    if @notes.has(Note { spot, letter }) { letters.push(letter) }
  }

  letters
}

// A smudge's notes as they're shown, each with whether it's struck through.
pub fn Worksheet.notes_shown(self, spot: Spot) -> List<(Letter, Bool)> {
  require @board.contains(spot)
  spec column = @board.columns[spot.column]
  claim result.map(it => it.0) == if @board.cell(spot) == :smudged { @notes_at(spot) } else { [] }
  claim every (letter, is_struck) in result {
    is_struck == (column.cells.count_of(:written(letter)) == column.listed.count_of(letter))
  }

  if not @is_open(spot) { return [] }
  @notes_at(spot).map(letter => (letter, not @board.columns[spot.column].spare.has(letter)))
}

pub spec fn Worksheet.has_nothing_on_it(self) -> Bool {
  @board.has_no_marks() and @notes.is_empty()
}

pub fn Worksheet.is_blank(self) -> Bool { @board.is_untouched() and @notes.is_empty() }

pub fn Worksheet.is_like(self, other: Worksheet) -> Bool {
  claim result == (is_marked_alike(@board, other.board) and @notes == other.notes)

  @board.has_same_marks_as(other.board) and @notes == other.notes
}

// Returns false for a move that can't be made.
pub fn Worksheet.play(edit self, move: Move) -> Bool {
  claim result == (old @board).allows(move)
  claim if result { @board.follows(old @board, move) } else { identical(self, old self) }
  claim @board.is_same_puzzle_as(old @board)

  // So a smudge's notes come back when its letter is rubbed out.
  claim @notes == old @notes

  @board.play(move)
}

// Returns false for a step that can't be taken, or that has nothing to change.
pub fn Worksheet.take_step(edit self, step: Step) -> Bool {
  claim result == (old self).allows(step)
  claim if result { @follows(old self, step) } else { identical(self, old self) }

  match step {
    :toggle_note(note) if @is_open(note.spot) and has_place_for(note, @board) => {
      if not @notes.swap_remove(note) { @notes.add(note) }
    }
    :clear_notes(spot) if @is_open(spot) and @notes.any(it => it.spot == spot) => {
      @notes.retain(it => it.spot != spot)
    }
    else => return false
  }

  true
}

// Only an open smudge's notes can be changed. Any listed letter can be noted, even one in use.
pub spec fn Worksheet.allows(self, step: Step) -> Bool {
  match step {
    :toggle_note(Note { spot, letter }) => @board.contains(spot)
      and @board.cell(spot) == :smudged
      and @board.columns[spot.column].listed.has(letter)
    :clear_notes(spot) => @board.contains(spot)
      and @board.cell(spot) == :smudged
      and any note in @notes { note.spot == spot }
  }
}

// Whether this is the earlier sheet with what the step is about changed, and the rest left alone.
pub spec fn Worksheet.follows(self, earlier: Worksheet, step: Step) -> Bool {
  @board == earlier.board and every note: Note {
    @notes.has(note) == is_noted_after(step, note, earlier.notes.has(note))
  }
}

spec fn is_noted_after(step: Step, note: Note, before: Bool) -> Bool {
  match step {
    :toggle_note(target) if target == note => not before
    :clear_notes(spot) if spot == note.spot => false
    else => before
  }
}

// Returns whether that changed a book or a letter. If it didn't, the board is the very one that it
// was, down to the order of its spares, so that a hint about it still stands.
pub fn Worksheet.become(edit self, other: Worksheet) -> Bool {
  proved require other.board.is_same_puzzle_as(@board)
  claim @is_like(other)
  claim result == not is_marked_alike(old @board, other.board)
  claim @board == if result { other.board } else { old @board }

  is_changed = not @board.has_same_marks_as(other.board)
  if is_changed { @board = other.board }
  @notes = other.notes
  is_changed
}
