import ./puzzles/catalog { first_puzzle }
import ./rules/board { Spot }
import ./rules/worksheet { Note }

test "the best outcome is kept" {
  puzzle = first_puzzle.load()
  var progress = Progress {}
  progress.record(first_puzzle, Worksheet(puzzle.red_on_top), 1)
  expect progress.attempt(first_puzzle).best == :solved
  progress.begin_again(first_puzzle)
  progress.record(first_puzzle, Worksheet(puzzle.red_on_top), 0)
  progress.record(first_puzzle, Worksheet(puzzle.start), 3)
  expect progress.attempt(first_puzzle) == Attempt { hints: 3, best: :unaided }
}

test "a tab that hasn't heard of another's hint can't earn a star" {
  puzzle = first_puzzle.load()
  var progress = Progress {}
  progress.record(first_puzzle, Worksheet(puzzle.start), 1)
  progress.record(first_puzzle, Worksheet(puzzle.red_on_top), 0)
  expect progress.attempt(first_puzzle).best == :solved
  expect progress.attempt(first_puzzle).hints == 1
}

const neighbors: List<PuzzleId> = [1, 12, 3].map(number => PuzzleId { level: :hamlet, number })

fn all_solved(ids: [PuzzleId]) -> Progress {
  var progress = Progress {}
  for hints, id in ids { progress.record(id, Worksheet(id.load().red_on_top), hints) }
  progress
}

// A sheet with every note that there can be, in a trial that began with nearly every mark.
fn in_trial(id: PuzzleId) -> Worksheet {
  puzzle = id.load()
  var began = copy puzzle.red_on_top, notes = List<Note>()
  began.play(:unfile(0))
  for column, it in puzzle.start.columns {
    for row in 0..puzzle.start.height() {
      notes.extend(it.listed.map(letter => Note { spot: Spot { row, column }, letter }))
    }
  }

  Worksheet(puzzle.start, notes: notes, trial: began)
}

test "whatever becomes of one byte of an entry, the entries on each side are read as they were" {
  set_time_limit(120s)
  var whole = all_solved(neighbors)
  if each(false, true) {
    for id in neighbors { whole.record(id, in_trial(id), 0) }
  }

  text = json.encode(whole)
  (from, to) = (text.cut_text(`"hamlet-12":`).0.size, text.cut_text(`"hamlet-3":`).0.size)
  injury = each("", "x", "3", `"`, `\`, `{`, `}`, "[", ",", ":", "é")
  for at in from..to {
    found = salvage(text[..at] + injury + text[at + 1..])
    expect found.progress.latest == "hamlet-3"
    for id in [neighbors[0], neighbors[2]] {
      expect found.progress.attempt(id) == whole.attempt(id)
    }

    if found.progress.attempt(neighbors[1]).best != :solved { expect found.is_damaged }
  }
}

test "text that's cut short keeps the entries before the cut, and an older save has the rest" {
  whole = all_solved(neighbors)
  text = json.encode(whole)
  found = salvage(text.cut_text(`"hints":1`).0, older: text)
  expect found.is_damaged
  expect neighbors.map(id => found.progress.attempt(id).best) == [:unaided, :unsolved, :solved]
  expect salvage("[not json", older: text).progress == whole
}

test "a save of every puzzle isn't taken for a damaged one" {
  set_time_limit(120s)
  ids = Level.all.flat_map(puzzles_of)
  var whole = all_solved(ids)
  if each(false, true) {
    for id in ids { whole.record(id, in_trial(id), 0) }
  }

  expect salvage(json.encode(whole)) == Salvage { progress: whole, is_damaged: false }
}
