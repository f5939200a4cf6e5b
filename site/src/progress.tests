import ./puzzles/catalog { first_puzzle }

data Mark { row: u8, column: u8, choice: u8 }

fn Mark.aim(self, board: Board) -> Note {
  spot = Spot { row: @row % board.height(), column: @column % board.width() }
  listed = board.columns[spot.column].listed
  Note { spot, letter: listed[@choice % listed.size] }
}

fn Mark.make(self, edit sheet: Worksheet) {
  Note { spot, letter } = @aim(sheet.board)
  if not sheet.play(:write(spot, letter)) {
    expect sheet.play(:file(spot.row, if @choice % 2 == 0 { :red } else { :blue }))
  }
}

test "any marks, notes and trial come back as they were saved" (
  id: PuzzleId,
  marks: [Mark],
  notes: [Mark],
  trial: List<Mark>?,
) {
  start = id.load().start
  var sheet = Worksheet(start, notes: notes.map(it => it.aim(start)))
  for mark in marks { mark.make(edit sheet) }
  if trial is some(tried) and sheet.take_step(:begin_trial) {
    for mark in tried { mark.make(edit sheet) }
  }

  var progress = Progress {}
  progress.record(id, sheet, 0)
  expect progress.attempt(id).restore(start).is_like(sheet)
  expect salvage(json.encode(progress)) == Salvage { progress, is_damaged: false }
}

test "saved text that makes no sense is passed over" {
  attempt = Attempt { pages: ["bZZZZZZZZ", "", "é", "-?U", "-?U", "", "rEXTRA"] }
  board = attempt.restore(first_puzzle.load().start).board
  expect board.rows_of(:blue) == [0] and board.rows_of(:red).is_empty()
  expect board.heading(3) == "WU?E".bytes and board.heading(4) == "??LE".bytes
}

test "a saved note that makes no sense is lost alone, and that's noticed" {
  nonsense = each(
    "1:3:Z",
    "1:3:l",
    "1:1:W",
    "7:3:L",
    "1:5:L",
    "0:3:L",
    "-9223372036854775808:3:L",
    "1:3",
    "",
  )
  saved = json.fill(
    `{"attempts":{"hamlet-1":{"pages":["r"],"best":"unaided","notes":["1:3:NéV",?,"6:4:U"]}}}`,
    nonsense,
  )
  for text in [saved, saved.replace("é", "")] {
    found = salvage(text)
    attempt = found.progress.attempt(first_puzzle)
    expect found.is_damaged and attempt.best == :unaided and attempt.pages[0] == "rWI?I"
    expect attempt.notes == ["1:3:NV", "6:4:U"]
  }
}

test "a trial's saved mark that makes no sense is lost alone, and that's noticed" {
  found = salvage(
    `{"attempts":{"hamlet-1":{"pages":["b"],"trial":["rWIZI","bLEN?","-LE??","-W??E","-??LE","-L?N?"]}}}`
  )
  attempt = found.progress.attempt(first_puzzle)
  expect found.is_damaged and attempt.pages[0] == "bWI?I"
  expect attempt.trial == ["rWI?I", "bLEN?", "-LE??", "-W??E", "-??LE", "-L?N?"]
}

test "the best outcome is kept" {
  puzzle = first_puzzle.load()
  var progress = Progress {}
  progress.record(first_puzzle, Worksheet(puzzle.red_on_top), 1)
  expect progress.attempt(first_puzzle).best == :solved
  progress.begin_again(first_puzzle)
  progress.record(first_puzzle, Worksheet(puzzle.red_on_top), 0)
  progress.record(first_puzzle, Worksheet(puzzle.start), 3)
  expect progress.attempt(first_puzzle) == Attempt { hints: 3, best: :unaided }
}

test "a tab that hasn't heard of another's hint can't earn a star" {
  puzzle = first_puzzle.load()
  var progress = Progress {}
  progress.record(first_puzzle, Worksheet(puzzle.start), 1)
  progress.record(first_puzzle, Worksheet(puzzle.red_on_top), 0)
  expect progress.attempt(first_puzzle).best == :solved
  expect progress.attempt(first_puzzle).hints == 1
}

test "progress that the first release saved is still read" {
  saved =
    `{"latest":"town-2","attempts":{"hamlet-1":{"pages":["rWI?I"],"hints":2,"best":"solved"}}}`
  progress = json.decode<Progress>(saved)
  expect progress.latest == "town-2"
  expect progress.attempt(first_puzzle) == Attempt { pages: ["rWI?I"], hints: 2, best: :solved }
}

const neighbors: List<PuzzleId> = [1, 12, 3].map(number => PuzzleId { level: :hamlet, number })

fn all_solved(ids: [PuzzleId]) -> Progress {
  var progress = Progress {}
  for hints, id in ids { progress.record(id, Worksheet(id.load().red_on_top), hints) }
  progress
}

// A sheet with every note that there can be, in a trial that began with nearly every mark.
fn in_trial(id: PuzzleId) -> Worksheet {
  puzzle = id.load()
  var began = copy puzzle.red_on_top, notes = List<Note>()
  began.play(:unfile(0))
  for column, it in puzzle.start.columns {
    for row in 0..puzzle.start.height() {
      notes.extend(it.listed.map(letter => Note { spot: Spot { row, column }, letter }))
    }
  }

  Worksheet(puzzle.start, notes: notes, trial: began)
}

test "whatever becomes of one byte of an entry, the entries on each side are read as they were" {
  set_time_limit(120s)
  var whole = all_solved(neighbors)
  if each(false, true) {
    for id in neighbors { whole.record(id, in_trial(id), 0) }
  }

  text = json.encode(whole)
  (from, to) = (text.cut_text(`"hamlet-12":`).0.size, text.cut_text(`"hamlet-3":`).0.size)
  injury = each("", "x", "3", `"`, `\`, `{`, `}`, "[", ",", ":", "é")
  for at in from..to {
    found = salvage(text[..at] + injury + text[at + 1..])
    expect found.progress.latest == "hamlet-3"
    for id in [neighbors[0], neighbors[2]] {
      expect found.progress.attempt(id) == whole.attempt(id)
    }

    if found.progress.attempt(neighbors[1]).best != :solved { expect found.is_damaged }
  }
}

test "text that's cut short keeps the entries before the cut, and an older save has the rest" {
  whole = all_solved(neighbors)
  text = json.encode(whole)
  found = salvage(text.cut_text(`"hints":1`).0, older: text)
  expect found.is_damaged
  expect neighbors.map(id => found.progress.attempt(id).best) == [:unaided, :unsolved, :solved]
  expect salvage("[not json", older: text).progress == whole
}

test "a save of every puzzle isn't taken for a damaged one" {
  set_time_limit(120s)
  ids = Level.all.flat_map(puzzles_of)
  var whole = all_solved(ids)
  if each(false, true) {
    for id in ids { whole.record(id, in_trial(id), 0) }
  }

  expect salvage(json.encode(whole)) == Salvage { progress: whole, is_damaged: false }
}
