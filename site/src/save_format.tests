import ./progress { Progress, Salvage, salvage }
import ./puzzles/catalog { PuzzleId, first_puzzle }

data Mark { row: u8, column: u8, choice: u8 }

fn Mark.aim(self, board: Board) -> Note {
  spot = Spot { row: @row % board.height(), column: @column % board.width() }
  listed = board.columns[spot.column].listed
  Note { spot, letter: listed[@choice % listed.size] }
}

fn Mark.make(self, edit sheet: Worksheet) {
  Note { spot, letter } = @aim(sheet.board)
  if not sheet.play(:write(spot, letter)) {
    expect sheet.play(:file(spot.row, if @choice % 2 == 0 { :red } else { :blue }))
  }
}

test "any marks, notes and trial come back as they were saved" (
  id: PuzzleId,
  marks: [Mark],
  notes: [Mark],
  trial: List<Mark>?,
) {
  start = id.load().start
  var sheet = Worksheet(start, notes: notes.map(it => it.aim(start)))
  for mark in marks { mark.make(edit sheet) }
  if trial is some(tried) and sheet.take_step(:begin_trial) {
    for mark in tried { mark.make(edit sheet) }
  }

  var progress = Progress()
  progress.record(id, sheet, 0)
  expect progress.attempt(id).restore(start).is_like(sheet)
  expect salvage(json.encode(progress)) == Salvage { progress, is_damaged: false }
}

test "saved text that makes no sense is passed over" {
  attempt = Attempt { pages: ["bZZZZZZZZ", "", "é", "-?U", "-?U", "", "rEXTRA"] }
  board = attempt.restore(first_puzzle.load().start).board
  expect board.rows_of(:blue) == [0] and board.rows_of(:red).is_empty()
  expect board.heading(3) == "WU?E".bytes and board.heading(4) == "??LE".bytes
}

test "a saved note that makes no sense is lost alone, and that's noticed" {
  nonsense = each(
    "1:3:Z",
    "1:3:l",
    "1:1:W",
    "7:3:L",
    "1:5:L",
    "0:3:L",
    "-9223372036854775808:3:L",
    "1:3",
    "",
  )
  saved = json.fill(
    `{"attempts":{"hamlet-1":{"pages":["r"],"best":"unaided","notes":["1:3:NéV",?,"6:4:U"]}}}`,
    nonsense,
  )
  for text in [saved, saved.replace("é", "")] {
    found = salvage(text)
    attempt = found.progress.attempt(first_puzzle)
    expect found.is_damaged and attempt.best == :unaided and attempt.pages[0] == "rWI?I"
    expect attempt.notes == ["1:3:NV", "6:4:U"]
  }
}

test "a trial's saved mark that makes no sense is lost alone, and that's noticed" {
  found = salvage(
    `{"attempts":{"hamlet-1":{"pages":["b"],"trial":["rWIZI","bLEN?","-LE??","-W??E","-??LE","-L?N?"]}}}`
  )
  attempt = found.progress.attempt(first_puzzle)
  expect found.is_damaged and attempt.pages[0] == "bWI?I"
  expect attempt.trial == ["rWI?I", "bLEN?", "-LE??", "-W??E", "-??LE", "-L?N?"]
}

test "progress that the first release saved is still read" {
  saved =
    `{"latest":"town-2","attempts":{"hamlet-1":{"pages":["rWI?I"],"hints":2,"best":"solved"}}}`
  progress = json.decode<Progress>(saved)
  expect progress.latest == "town-2"
  expect progress.attempt(first_puzzle) == Attempt { pages: ["rWI?I"], hints: 2, best: :solved }
}
