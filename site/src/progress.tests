import ./puzzles/catalog { first_puzzle }
import ./rules/helpers { write }

data Mark { row: u8, column: u8, choice: u8 }

test "any marks come back as they were saved" (id: PuzzleId, marks: [Mark]) {
  start = id.load().start
  var board = copy start
  for mark in marks {
    (row, column) = (mark.row % board.height(), mark.column % board.width())
    listed = board.columns[column].listed
    if not board.play(write(row, column, listed[mark.choice % listed.size])) {
      board.play(:file(row, if mark.choice % 2 == 0 { :red } else { :blue }))
    }
  }

  var progress = Progress {}
  progress.record(id, board, 0)
  expect progress.attempt(id).replay(start).has_same_marks_as(board)
  expect salvage(json.encode(progress)) == Salvage { progress, is_damaged: false }
}

test "saved text that makes no sense is passed over" {
  attempt = Attempt { pages: ["bZZZZZZZZ", "", "é", "-?U", "-?U", "", "rEXTRA"] }
  board = attempt.replay(first_puzzle.load().start)
  expect board.rows_of(:blue) == [0] and board.rows_of(:red).is_empty()
  expect board.heading(3) == "WU?E".bytes and board.heading(4) == "??LE".bytes
}

test "the best outcome is kept" {
  puzzle = first_puzzle.load()
  var progress = Progress {}
  progress.record(first_puzzle, puzzle.red_on_top, 1)
  expect progress.attempt(first_puzzle).best == :solved
  progress.begin_again(first_puzzle)
  progress.record(first_puzzle, puzzle.red_on_top, 0)
  progress.record(first_puzzle, puzzle.start, 3)
  expect progress.attempt(first_puzzle) == Attempt { hints: 3, best: :unaided }
}

test "a tab that hasn't heard of another's hint can't earn a star" {
  puzzle = first_puzzle.load()
  var progress = Progress {}
  progress.record(first_puzzle, puzzle.start, 1)
  progress.record(first_puzzle, puzzle.red_on_top, 0)
  expect progress.attempt(first_puzzle).best == :solved
  expect progress.attempt(first_puzzle).hints == 1
}

test "progress that the first release saved is still read" {
  saved =
    `{"latest":"town-2","attempts":{"hamlet-1":{"pages":["rWI?I"],"hints":2,"best":"solved"}}}`
  progress = json.decode<Progress>(saved)
  expect progress.latest == "town-2"
  expect progress.attempt(first_puzzle) == Attempt { pages: ["rWI?I"], hints: 2, best: :solved }
}

const neighbors: List<PuzzleId> = [1, 12, 3].map(number => PuzzleId { level: :hamlet, number })

fn all_solved(ids: [PuzzleId]) -> Progress {
  var progress = Progress {}
  for hints, id in ids { progress.record(id, id.load().red_on_top, hints) }
  progress
}

test "whatever becomes of one byte of an entry, the entries on each side are read as they were" {
  set_time_limit(120s)
  whole = all_solved(neighbors)
  text = json.encode(whole)
  (from, to) = (text.cut_text(`"hamlet-12":`).0.size, text.cut_text(`"hamlet-3":`).0.size)
  injury = each("", "x", "3", `"`, `\`, `{`, `}`, "[", ",", ":", "é")
  for at in from..to {
    found = salvage(text[..at] + injury + text[at + 1..])
    expect found.progress.latest == "hamlet-3"
    for id in [neighbors[0], neighbors[2]] {
      expect found.progress.attempt(id) == whole.attempt(id)
    }

    if found.progress.attempt(neighbors[1]).best != :solved { expect found.is_damaged }
  }
}

test "text that's cut short keeps the entries before the cut, and an older save has the rest" {
  whole = all_solved(neighbors)
  text = json.encode(whole)
  found = salvage(text.cut_text(`"hints":1`).0, older: text)
  expect found.is_damaged
  expect neighbors.map(id => found.progress.attempt(id).best) == [:unaided, :unsolved, :solved]
  expect salvage("[not json", older: text).progress == whole
}

test "a save of every puzzle isn't taken for a damaged one" {
  set_time_limit(120s)
  whole = all_solved(Level.all.flat_map(puzzles_of))
  expect salvage(json.encode(whole)) == Salvage { progress: whole, is_damaged: false }
}
