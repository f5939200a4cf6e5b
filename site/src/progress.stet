// The record of each puzzle, which the browser remembers between visits.
import json { Json }
import ./puzzles/catalog { PuzzleId, puzzles_of, slugs_are_unique }
import ./rules/level { Level }
import ./rules/worksheet { Worksheet }
import ./save_format { Attempt, Outcome, attempt_of }

part merging, salvage

// `latest` and the keys of `attempts` are puzzles' slugs. save_format.stet shows how it's saved.
pub type Progress { pub readonly latest: Text = "", attempts: Map<Text, Attempt> = Map() }
  // No puzzle's best result ever falls.
  claim every method {
    every id: PuzzleId { Int(@attempt(id).best) >= Int((old self).attempt(id).best) }
  }
  // Hints are forgotten only by beginning again, and a result changes only when a board is
  // recorded.
  claim every method except [begin_again] {
    every id: PuzzleId { @attempt(id).hints >= (old self).attempt(id).hints }
  }
  claim every method except [record] {
    every id: PuzzleId { @attempt(id).best == (old self).attempt(id).best }
  }

pub Progress is Json { is_saved = true }

pub fn Progress.new() -> Progress {
  claim every id: PuzzleId {
    result.attempt(id) == Attempt { pages: [], hints: 0, best: :unsolved }
  }

  Progress {}
}

pub fn Progress.attempt(self, id: PuzzleId) -> Attempt { @entry(id.slug()) }

fn Progress.entry(self, slug: Str) -> Attempt { @attempts.get(slug) else Attempt {} }

// Whether every puzzle but this one has the record that it had before.
spec fn Progress.differs_only_on(self, id: PuzzleId, before: Progress) -> Bool {
  every other: PuzzleId { other == id or @attempt(other) == before.attempt(other) }
}

// `hints_seen` is one tab's count, and that tab may not have heard yet of another's hints.
pub fn Progress.record(edit self, id: PuzzleId, sheet: Worksheet, hints_seen: Size) {
  proved require sheet.board.is_same_puzzle_as(id.load().start)
  spec board = sheet.board
  spec was = (old self).attempt(id)
  spec is_unaided = hints_seen == 0 and was.hints == 0
  claim @attempt(id).hints == max(hints_seen, was.hints)
  claim (@attempt(id).best != :unsolved) == (was.best != :unsolved or board.keeps_the_rules())

  // A star is earned by a solve without hints, and in no other way.
  claim (@attempt(id).best == :unaided)
    == (was.best == :unaided or (board.keeps_the_rules() and is_unaided))
  claim @differs_only_on(id, old self)
  claim never panics

  proof slugs_are_unique()  // So this is no other puzzle's entry.
  hints = max(hints_seen, @attempt(id).hints)
  outcome: Outcome = if not sheet.board.is_solved() {
    :unsolved
  } else if hints > 0 {
    :solved
  } else {
    :unaided
  }

  best = better(outcome, @attempt(id).best)
  @attempts[id.slug()] = attempt_of(sheet, hints, best)
  @latest = id.slug()
}

// Forgets a puzzle's marks, notes, trial and hints, but not its best result.
pub fn Progress.begin_again(edit self, id: PuzzleId) {
  claim @attempt(id)
    == Attempt { pages: [], hints: 0, best: @attempt(id).best, notes: none, trial: none }
  claim @differs_only_on(id, old self)

  proof slugs_are_unique()  // So this is no other puzzle's entry.
  @attempts[id.slug()] = Attempt { best: @attempt(id).best }
  @latest = id.slug()
}

fn better(first: Outcome, second: Outcome) -> Outcome {
  if Int(first) > Int(second) { first } else { second }
}
