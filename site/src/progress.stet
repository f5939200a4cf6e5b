// What the browser remembers between visits.
import json { Json }
import ./puzzles/catalog { PuzzleId, puzzles_of, slugs_are_unique }
import ./rules/board { Board, Spot }
import ./rules/column { Letter }
import ./rules/level { Level }

part salvage

// In order, from the worst to the best.
pub type Outcome = unsolved | solved | unaided

// `pages` has a line for each row, such as "rWI?I": its book's initial or a dash, then its letters.
// `best` outlasts playing the puzzle again.
pub data Attempt { pages: List<Text> = [], hints: Size = 0, best: Outcome = :unsolved }

// `latest` and the keys of `attempts` are puzzles' slugs.
pub type Progress { pub readonly latest: Text = "", attempts: Map<Text, Attempt> = Map() }
  // No puzzle's best result ever falls.
  claim every method {
    every id: PuzzleId { Int(@attempt(id).best) >= Int((old self).attempt(id).best) }
  }
  // Hints are forgotten only by playing again, and a result changes only when a board is recorded.
  claim every method except [begin_again] {
    every id: PuzzleId { @attempt(id).hints >= (old self).attempt(id).hints }
  }
  claim every method except [record] {
    every id: PuzzleId { @attempt(id).best == (old self).attempt(id).best }
  }

Outcome is Json
Attempt is Json
pub Progress is Json { is_saved = true }

pub fn Progress.new() -> Progress {
  claim every id: PuzzleId {
    result.attempt(id) == Attempt { pages: [], hints: 0, best: :unsolved }
  }

  Progress {}
}

pub fn Progress.attempt(self, id: PuzzleId) -> Attempt { @entry(id.slug()) }

fn Progress.entry(self, slug: Str) -> Attempt { @attempts.get(slug) else Attempt {} }

// Whether every puzzle but this one has the record that it had before.
spec fn Progress.differs_only_on(self, id: PuzzleId, before: Progress) -> Bool {
  every other: PuzzleId { other == id or @attempt(other) == before.attempt(other) }
}

// `hints_seen` is one tab's count, and that tab may not have heard yet of another's hints.
pub fn Progress.record(edit self, id: PuzzleId, board: Board, hints_seen: Size) {
  proved require board.is_same_puzzle_as(id.load().start)
  spec was = (old self).attempt(id)
  spec is_unaided = hints_seen == 0 and was.hints == 0
  claim @attempt(id).hints == max(hints_seen, was.hints)
  claim (@attempt(id).best != :unsolved) == (was.best != :unsolved or board.keeps_the_rules())

  // A star is earned by a solve without hints, and in no other way.
  claim (@attempt(id).best == :unaided)
    == (was.best == :unaided or (board.keeps_the_rules() and is_unaided))
  claim @differs_only_on(id, old self)
  claim never panics

  proof slugs_are_unique()  // So this is no other puzzle's entry.
  hints = max(hints_seen, @attempt(id).hints)
  outcome: Outcome = if not board.is_solved() {
    :unsolved
  } else if hints > 0 {
    :solved
  } else {
    :unaided
  }

  best = better(outcome, @attempt(id).best)
  @attempts[id.slug()] = Attempt { pages: pages_of(board), hints, best }
  @latest = id.slug()
}

// Forgets a puzzle's marks and hints, but not its best result.
pub fn Progress.begin_again(edit self, id: PuzzleId) {
  claim @attempt(id).hints == 0 and @attempt(id).pages.is_empty()
  claim @differs_only_on(id, old self)

  proof slugs_are_unique()  // So this is no other puzzle's entry.
  @attempts[id.slug()] = Attempt { best: @attempt(id).best }
  @latest = id.slug()
}

// Joins another tab's save with this tab's changes, which are how `ours` differs from `base`.
pub fn merge(base: Progress, ours: Progress, theirs: Progress) -> Progress {
  // A puzzle that only one tab has changed is as that tab has it.
  claim every id: PuzzleId {
    if ours.attempt(id) == base.attempt(id) { result.attempt(id) == theirs.attempt(id) }
  }

  claim every id: PuzzleId {
    if theirs.attempt(id) == base.attempt(id) { result.attempt(id) == ours.attempt(id) }
  }

  // The marks that the other tab has saved win.
  claim every id: PuzzleId {
    if theirs.attempts.get(id.slug()) is some(saved) and saved != base.attempt(id) {
      result.attempt(id).pages == saved.pages
    }
  }

  // Neither tab loses a result that it has earned, or is let off a hint that it has taken.
  claim every id: PuzzleId {
    result.attempt(id).keeps_gains(base.attempt(id), ours.attempt(id))
  }

  claim every id: PuzzleId {
    result.attempt(id).keeps_gains(base.attempt(id), theirs.attempt(id))
  }

  var merged = copy theirs
  slugs = ours.attempts.keys() + base.attempts.keys()
  for at, slug in slugs {
    invariant every other: Text {
      merged.entry(other)
        == if slugs[..at].has(other) {
          settle(other, base, ours, theirs)
        } else {
          theirs.entry(other)
        }
    }

    settled = settle(slug, base, ours, theirs)
    if settled != theirs.entry(slug) { merged.attempts[slug] = settled }
  }

  merged
}

spec fn Attempt.keeps_gains(self, before: Attempt, after: Attempt) -> Bool {
  (if Int(after.best) > Int(before.best) { Int(@best) >= Int(after.best) })
    and (if after.hints > before.hints { @hints >= after.hints })
}

fn settle(slug: Str, base: Progress, ours: Progress, theirs: Progress) -> Attempt {
  (was, own, saved) = (base.entry(slug), ours.entry(slug), theirs.entry(slug))
  if own == was { return saved }

  // No save removes an entry, so one that has gone was cleared or damaged.
  if saved == was or not theirs.attempts.has(slug) { return own }
  hints = if own.hints == was.hints { saved.hints } else { max(own.hints, saved.hints) }
  Attempt { pages: saved.pages, hints, best: better(own.best, saved.best) }
}

fn better(first: Outcome, second: Outcome) -> Outcome {
  if Int(first) > Int(second) { first } else { second }
}

// A board with no marks has no lines, so that it doesn't count as begun.
fn pages_of(board: Board) -> List<Text> {
  if board.is_untouched() { return [] }
  List.filled_by(board.height(), row => line_of(board, row))
}

fn line_of(board: Board, row: Size) -> Text {
  book = board.books[row].map(it => it.name.first_bytes(1)) else "-"
  "{book}{board.heading(row).utf8_lossy()}"
}

// Makes the saved marks as ordinary moves, so damaged text can't break a rule.
pub fn Attempt.replay(self, take board: Board) -> Board {
  claim result.is_same_puzzle_as(old board)
  claim never panics
  claim terminates

  for row, page in @pages {
    if page.starts_with("r") { board.play(:file(row, :red)) }
    if page.starts_with("b") { board.play(:file(row, :blue)) }
    for at in 1..page.size {
      letter = Letter.of(page[at]) else continue
      board.play(:write(Spot { row, column: at - 1 }, letter))
    }
  }

  board
}
