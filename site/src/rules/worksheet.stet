// The board, with the player's working beside it. Tiles, clashes and hints are given only the
// board, so nothing else here can affect them.
import ./answers { is_marked_alike }
import ./board { Board, Move, Spot }
import ./column { Letter }

pub data Note { spot: Spot, letter: Letter }

// What can be done besides making a move.
pub type Step = toggle_note(Note) | clear_notes(Spot) | begin_trial | keep | go_back

// `notes` includes those that a written letter hides. `trial` is the board that the open trial
// began with.
pub type Worksheet {
  pub readonly board: Board,
  pub readonly notes: Set<Note>,
  pub readonly trial: Board?,
}
  // A note is always in a smudge, and is one of its column's listed letters.
  claim every note in @notes {
    @board.contains(note.spot)
      and @board.cell(note.spot) is not :printed(_)
      and @board.columns[note.spot.column].listed.has(note.letter)
  }
  // A trial goes back to a board of the same puzzle, and is never open on a solved one.
  claim if @trial is some(began) {
    began.is_same_puzzle_as(@board) and not @board.keeps_the_rules()
  }

  // Nothing that's played changes the board that a trial began with.
  claim every method except [become] {
    if old @trial is not none { @trial is none or @trial == old @trial }
  }

// Leaves out any note that the board has no place for, and a trial if it's solved.
pub fn Worksheet.new(
  take board: Board,
  notes: [Note] = [],
  take trial: Board? = none,
) -> Worksheet {
  proved require if trial is some(began) { began.is_same_puzzle_as(board) }
  claim result.board == old board
  claim result.trial == if result.board.keeps_the_rules() { none } else { old trial }
  claim every note: Note {
    result.notes.has(note) == (notes.has(note) and has_place_for(note, result.board))
  }

  if trial is not none and board.is_solved() { trial = none }
  Worksheet { trial, notes: Set.of(notes.filter(note => has_place_for(note, board))), board }
}

fn has_place_for(note: Note, board: Board) -> Bool {
  board.contains(note.spot)
    and board.cell(note.spot) is not :printed(_)
    and board.columns[note.spot.column].listed.has(note.letter)
}

pub fn Worksheet.is_open(self, spot: Spot) -> Bool {
  @board.contains(spot) and @board.cell(spot) == :smudged
}

// A smudge's notes, even if a letter hides them.
pub fn Worksheet.notes_at(self, spot: Spot) -> List<Letter> {
  claim every letter: Letter { result.has(letter) == @notes.has(Note { spot, letter }) }
  claim every at in 1..result.size { result[at - 1] < result[at] }

  var letters = List<Letter>()
  for letter in u8('A')..='Z' {
    if @notes.has(Note { spot, letter }) { letters.push(letter) }
  }

  letters
}

// A smudge's notes as they're shown, each with whether it's struck through.
pub fn Worksheet.notes_shown(self, spot: Spot) -> List<(Letter, Bool)> {
  require @board.contains(spot)
  spec column = @board.columns[spot.column]
  claim result.map(it => it.0) == if @board.cell(spot) == :smudged { @notes_at(spot) } else { [] }
  claim every (letter, is_struck) in result {
    is_struck == (column.cells.count_of(:written(letter)) == column.listed.count_of(letter))
  }

  if not @is_open(spot) { return [] }
  @notes_at(spot).map(letter => (letter, not @board.columns[spot.column].spare.has(letter)))
}

// Whether a page's book differs from when the trial began.
pub fn Worksheet.flags_page(self, row: Size) -> Bool {
  require row < @board.height()

  @trial is some(began) and began.books[row] != @board.books[row]
}

// Whether a smudge's letter does.
pub fn Worksheet.flags_smudge(self, spot: Spot) -> Bool {
  require @board.contains(spot)

  @trial is some(began) and began.cell(spot) != @board.cell(spot)
}

pub fn Worksheet.flag_count(self) -> Int {
  var count = 0
  for row in 0..@board.height() {
    count += Int(@flags_page(row))
    for column in 0..@board.width() { count += Int(@flags_smudge(Spot { row, column })) }
  }

  count
}

// Going back changes everything that's flagged, and nothing else.
pub proof fn flags_show_what_goes_back(sheet: Worksheet) {
  spec after = sheet.after(:go_back)
  claim every row in 0..sheet.board.height() {
    sheet.flags_page(row) == (after.board.books[row] != sheet.board.books[row])
  }

  claim every spot: Spot {
    if sheet.board.contains(spot) {
      sheet.flags_smudge(spot) == (after.board.cell(spot) != sheet.board.cell(spot))
    }
  }
}

spec fn Worksheet.after(self, step: Step) -> Worksheet {
  var sheet = copy self
  _ = sheet.take_step(step)
  sheet
}

pub spec fn Worksheet.has_nothing_on_it(self) -> Bool {
  @board.has_no_marks() and @notes.is_empty() and @trial is none
}

pub fn Worksheet.is_blank(self) -> Bool {
  @board.is_untouched() and @notes.is_empty() and @trial is none
}

pub fn Worksheet.is_like(self, other: Worksheet) -> Bool {
  claim result
    == (is_marked_alike(@board, other.board)
      and (every note: Note { @notes.has(note) == other.notes.has(note) })
      and (@trial is none) == (other.trial is none)
      and if @trial is some(ours) and other.trial is some(theirs) { is_marked_alike(ours, theirs) })

  @board.has_same_marks_as(other.board) and @notes == other.notes and match (@trial, other.trial) {
    (some(ours), some(theirs)) => ours.has_same_marks_as(theirs)
    (none, none) => true
    else => false
  }
}

// Returns false for a move that can't be made. One that solves the puzzle ends any trial.
pub fn Worksheet.play(edit self, move: Move) -> Bool {
  claim result == (old @board).allows(move)
  claim if result { @board.follows(old @board, move) } else { identical(self, old self) }
  claim @board.is_same_puzzle_as(old @board)

  // So a smudge's notes come back when its letter is rubbed out.
  claim @notes == old @notes
  claim @trial == if @board.keeps_the_rules() { none } else { old @trial }

  if not @board.play(move) { return false }
  if @trial is not none and @board.is_solved() { @trial = none }
  true
}

// Returns false for a step that can't be taken, or that has nothing to change.
pub fn Worksheet.take_step(edit self, step: Step) -> Bool {
  claim result == (old self).allows(step)
  claim if result { @follows(old self, step) } else { identical(self, old self) }

  match step {
    :toggle_note(note) if @is_open(note.spot) and has_place_for(note, @board) => {
      if not @notes.swap_remove(note) { @notes.add(note) }
    }
    :clear_notes(spot) if @is_open(spot) and @notes.any(it => it.spot == spot) => {
      @notes.retain(it => it.spot != spot)
    }
    :begin_trial if @trial is none and not @board.is_solved() => @trial = copy @board
    :keep if @trial is not none => @trial = none
    :go_back => @board = @trial.take() else return false
    else => return false
  }

  true
}

// Only an open smudge's notes can be changed. Any listed letter can be noted, even one in use.
// There's one trial at a time.
pub spec fn Worksheet.allows(self, step: Step) -> Bool {
  match step {
    :toggle_note(Note { spot, letter }) => @board.contains(spot)
      and @board.cell(spot) == :smudged
      and @board.columns[spot.column].listed.has(letter)
    :clear_notes(spot) => @board.contains(spot)
      and @board.cell(spot) == :smudged
      and any note in @notes { note.spot == spot }
    :begin_trial => @trial is none and not @board.keeps_the_rules()
    :keep | :go_back => @trial is not none
  }
}

// Whether this is the earlier sheet with what the step is about changed, and the rest left alone.
pub spec fn Worksheet.follows(self, earlier: Worksheet, step: Step) -> Bool {
  (every note: Note {
    @notes.has(note) == is_noted_after(step, note, earlier.notes.has(note))
  })
    and match step {
      :toggle_note(_) | :clear_notes(_) => @board == earlier.board and @trial == earlier.trial
      :begin_trial => @board == earlier.board and @trial == earlier.board
      :keep => @board == earlier.board and @trial is none
      :go_back => earlier.trial is some(began) and is_marked_alike(@board, began) and @trial is none
    }
}

spec fn is_noted_after(step: Step, note: Note, before: Bool) -> Bool {
  match step {
    :toggle_note(target) if target == note => not before
    :clear_notes(spot) if spot == note.spot => false
    else => before
  }
}

// Returns whether that changed a book or a letter. If it didn't, the board is the very one that it
// was, down to the order of its spares, so that a hint about it still stands.
pub fn Worksheet.become(edit self, other: Worksheet) -> Bool {
  proved require other.board.is_same_puzzle_as(@board)
  claim is_marked_alike(@board, other.board) and @notes == other.notes and @trial == other.trial
  claim result == not is_marked_alike(old @board, other.board)
  claim @board == if result { other.board } else { old @board }

  is_changed = not @board.has_same_marks_as(other.board)
  if is_changed { @board = other.board }
  @notes = other.notes
  @trial = other.trial
  is_changed
}
