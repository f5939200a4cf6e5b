// The format of a save, and how a sheet is written in it and read back. A save is the JSON of a
// Progress, which is the latest puzzle's slug and an Attempt for each one that's played or chosen:
//
//     {"latest":"hamlet-1","attempts":{"hamlet-1":{"pages":["rWILI","-?EN?",…],"hints":1,
//     "best":"unsolved","notes":["6:4:OU"],"trial":["rWI?I","-?EN?",…]}}}
//
// saving.stet says where that text is kept, and salvage.stet reads it even if it's damaged.
import json { Json }
import ./rules/board { Board, Spot }
import ./rules/column { Letter }
import ./rules/worksheet { Note, Worksheet }

// In order, from the worst to the best.
pub type Outcome = unsolved | solved | unaided

// `pages` has a line for each row, such as "rWI?I": its book's initial or a dash, then its letters.
// `best` outlasts playing the puzzle again.
// `notes` has a line for each smudge that has any, such as "1:3:LV" for page 1, letter 3, and
// `trial` has the pages as the open trial found them. Without those, an entry is as earlier
// releases wrote it.
pub data Attempt {
  pages: List<Text> = [],
  hints: Size = 0,
  best: Outcome = :unsolved,
  notes: List<Text>? = none,
  trial: List<Text>? = none,
}

pub Outcome is Json
pub Attempt is Json

// A blank sheet has no lines, so that it doesn't count as begun.
pub fn attempt_of(sheet: Worksheet, hints: Size, best: Outcome) -> Attempt {
  if sheet.is_blank() { return Attempt { hints, best } }
  Attempt {
    pages: pages_of(sheet.board),
    hints,
    best,
    notes: notes_of(sheet),
    trial: sheet.trial.map(pages_of),
  }
}

fn pages_of(board: Board) -> List<Text> {
  List.filled_by(board.height(), row => line_of(board, row))
}

fn line_of(board: Board, row: Size) -> Text {
  book = board.books[row].map(it => it.name.first_bytes(1)) else "-"
  "{book}{board.heading(row).utf8_lossy()}"
}

fn notes_of(sheet: Worksheet) -> List<Text>? {
  if sheet.notes.is_empty() { return none }
  var lines = List<Text>()
  for row in 0..sheet.board.height() {
    for column in 0..sheet.board.width() {
      letters = sheet.notes_at(Spot { row, column }).map(letter => "{Char(letter)}")
      if not letters.is_empty() { lines.push("{row + 1}:{column + 1}:{letters.join("")}") }
    }
  }

  lines
}

// `start` is the puzzle's board with no marks.
pub fn Attempt.restore(self, start: Board) -> Worksheet {
  claim result.board.is_same_puzzle_as(start)
  claim never panics
  claim terminates

  Worksheet(
    replay(@pages, start),
    notes: (@notes else []).flat_map(line => notes_in(line) else []),
    trial: @trial.map(pages => replay(pages, start)),
  )
}

// Makes the saved marks as ordinary moves, so damaged text can't break a rule.
fn replay(pages: [Text], take board: Board) -> Board {
  claim result.is_same_puzzle_as(old board)
  claim never panics
  claim terminates

  for row, page in pages {
    if page.starts_with("r") { board.play(:file(row, :red)) }
    if page.starts_with("b") { board.play(:file(row, :blue)) }
    for at in 1..page.size {
      letter = Letter.of(page[at]) else continue
      board.play(:write(Spot { row, column: at - 1 }, letter))
    }
  }

  board
}

fn notes_in(line: Str) -> List<Note>? {
  [page, place, letters] = line.split(':').list() else return none
  spot = Spot { row: try index_of(page), column: try index_of(place) }
  letters.bytes.filter_map(it => Note { spot, letter: try Letter.of(it) })
}

fn index_of(number: Str) -> Size? { Size.of(try (try number.to_int()).checked_sub(1)) }

// Whether restoring this passes nothing over.
pub fn Attempt.fits(self, start: Board) -> Bool {
  sheet = @restore(start)
  are_all_on(sheet.board, @pages)
    and @notes == notes_of(sheet)
    and @trial == sheet.trial.map(pages_of)
}

fn are_all_on(board: Board, pages: [Text]) -> Bool {
  pages.size <= board.height() and every row, page in pages {
    line = line_of(board, row)
    page.size <= line.size
      and every at, mark in page.bytes { mark == line[at] or (at > 0 and mark == '?') }
  }
}
