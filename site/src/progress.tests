import ./puzzles/catalog { first_puzzle }
import ./rules/helpers { write }

data Mark { row: u8, column: u8, choice: u8 }

test "any marks come back as they were saved" (id: PuzzleId, marks: [Mark]) {
  start = id.load().start
  var board = copy start
  for mark in marks {
    (row, column) = (mark.row % board.height(), mark.column % board.width())
    listed = board.columns[column].listed
    if not board.play(write(row, column, listed[mark.choice % listed.size])) {
      board.play(:file(row, if mark.choice % 2 == 0 { :red } else { :blue }))
    }
  }

  var progress = Progress {}
  progress.record(id, board, 0)
  expect progress.attempt(id).replay(start).has_same_marks_as(board)
}

test "saved text that makes no sense is passed over" {
  attempt = Attempt { pages: ["bZZZZZZZZ", "", "é", "-?U", "-?U", "", "rEXTRA"] }
  board = attempt.replay(first_puzzle.load().start)
  expect board.rows_of(:blue) == [0] and board.rows_of(:red).is_empty()
  expect board.heading(3) == "WU?E".bytes and board.heading(4) == "??LE".bytes
}

test "the best outcome is kept" {
  puzzle = first_puzzle.load()
  var progress = Progress {}
  progress.record(first_puzzle, puzzle.red_on_top, 1)
  expect progress.attempt(first_puzzle).best == :solved
  progress.begin_again(first_puzzle)
  progress.record(first_puzzle, puzzle.red_on_top, 0)
  progress.record(first_puzzle, puzzle.start, 3)
  expect progress.attempt(first_puzzle) == Attempt { hints: 3, best: :unaided }
}

test "a tab that hasn't heard of another's hint can't earn a star" {
  puzzle = first_puzzle.load()
  var progress = Progress {}
  progress.record(first_puzzle, puzzle.start, 1)
  progress.record(first_puzzle, puzzle.red_on_top, 0)
  expect progress.attempt(first_puzzle).best == :solved
  expect progress.attempt(first_puzzle).hints == 1
}

test "progress that the first release saved is still read" {
  saved =
    `{"latest":"town-2","attempts":{"hamlet-1":{"pages":["rWI?I"],"hints":2,"best":"solved"}}}`
  progress = json.decode<Progress>(saved)
  expect progress.latest == "town-2"
  expect progress.attempt(first_puzzle) == Attempt { pages: ["rWI?I"], hints: 2, best: :solved }
}
