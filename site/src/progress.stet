// What the browser remembers between visits.
import json { Json }
import ./puzzles/catalog { PuzzleId, puzzles_of, slugs_are_unique }
import ./rules/board { Board, Spot }
import ./rules/column { Letter }
import ./rules/level { Level }
import ./rules/worksheet { Note, Worksheet }

part salvage

// In order, from the worst to the best.
pub type Outcome = unsolved | solved | unaided

// `pages` has a line for each row, such as "rWI?I": its book's initial or a dash, then its letters.
// `best` outlasts playing the puzzle again.
// `notes` has a line for each smudge that has any, such as "1:3:LV" for page 1, letter 3, and
// `trial` has the pages as the open trial found them. Without those, an entry is as earlier
// releases wrote it.
pub data Attempt {
  pages: List<Text> = [],
  hints: Size = 0,
  best: Outcome = :unsolved,
  notes: List<Text>? = none,
  trial: List<Text>? = none,
}

// `latest` and the keys of `attempts` are puzzles' slugs.
pub type Progress { pub readonly latest: Text = "", attempts: Map<Text, Attempt> = Map() }
  // No puzzle's best result ever falls.
  claim every method {
    every id: PuzzleId { Int(@attempt(id).best) >= Int((old self).attempt(id).best) }
  }
  // Hints are forgotten only by beginning again, and a result changes only when a board is
  // recorded.
  claim every method except [begin_again] {
    every id: PuzzleId { @attempt(id).hints >= (old self).attempt(id).hints }
  }
  claim every method except [record] {
    every id: PuzzleId { @attempt(id).best == (old self).attempt(id).best }
  }

Outcome is Json
Attempt is Json
pub Progress is Json { is_saved = true }

pub fn Progress.new() -> Progress {
  claim every id: PuzzleId {
    result.attempt(id) == Attempt { pages: [], hints: 0, best: :unsolved }
  }

  Progress {}
}

pub fn Progress.attempt(self, id: PuzzleId) -> Attempt { @entry(id.slug()) }

fn Progress.entry(self, slug: Str) -> Attempt { @attempts.get(slug) else Attempt {} }

// Whether every puzzle but this one has the record that it had before.
spec fn Progress.differs_only_on(self, id: PuzzleId, before: Progress) -> Bool {
  every other: PuzzleId { other == id or @attempt(other) == before.attempt(other) }
}

// `hints_seen` is one tab's count, and that tab may not have heard yet of another's hints.
pub fn Progress.record(edit self, id: PuzzleId, sheet: Worksheet, hints_seen: Size) {
  proved require sheet.board.is_same_puzzle_as(id.load().start)
  spec board = sheet.board
  spec was = (old self).attempt(id)
  spec is_unaided = hints_seen == 0 and was.hints == 0
  claim @attempt(id).hints == max(hints_seen, was.hints)
  claim (@attempt(id).best != :unsolved) == (was.best != :unsolved or board.keeps_the_rules())

  // A star is earned by a solve without hints, and in no other way.
  claim (@attempt(id).best == :unaided)
    == (was.best == :unaided or (board.keeps_the_rules() and is_unaided))
  claim @differs_only_on(id, old self)
  claim never panics

  proof slugs_are_unique()  // So this is no other puzzle's entry.
  hints = max(hints_seen, @attempt(id).hints)
  outcome: Outcome = if not sheet.board.is_solved() {
    :unsolved
  } else if hints > 0 {
    :solved
  } else {
    :unaided
  }

  best = better(outcome, @attempt(id).best)
  @attempts[id.slug()] = attempt_of(sheet, hints, best)
  @latest = id.slug()
}

// Forgets a puzzle's marks, notes, trial and hints, but not its best result.
pub fn Progress.begin_again(edit self, id: PuzzleId) {
  claim @attempt(id)
    == Attempt { pages: [], hints: 0, best: @attempt(id).best, notes: none, trial: none }
  claim @differs_only_on(id, old self)

  proof slugs_are_unique()  // So this is no other puzzle's entry.
  @attempts[id.slug()] = Attempt { best: @attempt(id).best }
  @latest = id.slug()
}

// Joins another tab's save with this tab's changes, which are how `ours` differs from `base`.
pub fn merge(base: Progress, ours: Progress, theirs: Progress) -> Progress {
  // A puzzle that only one tab has changed is as that tab has it.
  claim every id: PuzzleId {
    if ours.attempt(id) == base.attempt(id) { result.attempt(id) == theirs.attempt(id) }
  }

  claim every id: PuzzleId {
    if theirs.attempt(id) == base.attempt(id) { result.attempt(id) == ours.attempt(id) }
  }

  // The marks that the other tab has saved win, and its notes and trial with them.
  claim every id: PuzzleId {
    if theirs.attempts.get(id.slug()) is some(saved) and saved != base.attempt(id) {
      result.attempt(id).pages == saved.pages
        and result.attempt(id).notes == saved.notes
        and result.attempt(id).trial == saved.trial
    }
  }

  // They keep their hints too, even if this tab has started over.
  claim every id: PuzzleId {
    if theirs.attempts.get(id.slug()) is some(saved) and saved != base.attempt(id) {
      result.attempt(id).hints >= saved.hints
    }
  }

  // Neither tab loses a result that it has earned, or is let off a hint that it has taken.
  claim every id: PuzzleId {
    result.attempt(id).keeps_gains(base.attempt(id), ours.attempt(id))
  }

  claim every id: PuzzleId {
    result.attempt(id).keeps_gains(base.attempt(id), theirs.attempt(id))
  }

  var merged = copy theirs
  slugs = ours.attempts.keys() + base.attempts.keys()
  for at, slug in slugs {
    invariant every other: Text {
      merged.entry(other)
        == if slugs[..at].has(other) {
          settle(other, base, ours, theirs)
        } else {
          theirs.entry(other)
        }
    }

    settled = settle(slug, base, ours, theirs)
    if settled != theirs.entry(slug) { merged.attempts[slug] = settled }
  }

  merged
}

spec fn Attempt.keeps_gains(self, before: Attempt, after: Attempt) -> Bool {
  (if Int(after.best) > Int(before.best) { Int(@best) >= Int(after.best) })
    and (if after.hints > before.hints { @hints >= after.hints })
}

fn settle(slug: Str, base: Progress, ours: Progress, theirs: Progress) -> Attempt {
  (was, own, saved) = (base.entry(slug), ours.entry(slug), theirs.entry(slug))
  if own == was { return saved }

  // No save removes an entry, so one that has gone was cleared or damaged.
  if saved == was or not theirs.attempts.has(slug) { return own }
  hints = if own.hints == was.hints { saved.hints } else { max(own.hints, saved.hints) }
  Attempt { ..saved, hints, best: better(own.best, saved.best) }
}

fn better(first: Outcome, second: Outcome) -> Outcome {
  if Int(first) > Int(second) { first } else { second }
}

// A blank sheet has no lines, so that it doesn't count as begun.
fn attempt_of(sheet: Worksheet, hints: Size, best: Outcome) -> Attempt {
  if sheet.is_blank() { return Attempt { hints, best } }
  Attempt {
    pages: pages_of(sheet.board),
    hints,
    best,
    notes: notes_of(sheet),
    trial: sheet.trial.map(pages_of),
  }
}

fn pages_of(board: Board) -> List<Text> {
  List.filled_by(board.height(), row => line_of(board, row))
}

fn notes_of(sheet: Worksheet) -> List<Text>? {
  if sheet.notes.is_empty() { return none }
  var lines = List<Text>()
  for row in 0..sheet.board.height() {
    for column in 0..sheet.board.width() {
      letters = sheet.notes_at(Spot { row, column }).map(letter => "{Char(letter)}")
      if not letters.is_empty() { lines.push("{row + 1}:{column + 1}:{letters.join("")}") }
    }
  }

  lines
}

fn notes_in(line: Str) -> List<Note>? {
  [page, place, letters] = line.split(':').list() else return none
  spot = Spot { row: try index_of(page), column: try index_of(place) }
  letters.bytes.filter_map(it => Note { spot, letter: try Letter.of(it) })
}

fn index_of(number: Str) -> Size? { Size.of(try (try number.to_int()).checked_sub(1)) }

fn line_of(board: Board, row: Size) -> Text {
  book = board.books[row].map(it => it.name.first_bytes(1)) else "-"
  "{book}{board.heading(row).utf8_lossy()}"
}

// `start` is the puzzle's board with no marks.
pub fn Attempt.restore(self, start: Board) -> Worksheet {
  claim result.board.is_same_puzzle_as(start)
  claim never panics
  claim terminates

  Worksheet(
    replay(@pages, start),
    notes: (@notes else []).flat_map(line => notes_in(line) else []),
    trial: @trial.map(pages => replay(pages, start)),
  )
}

// Makes the saved marks as ordinary moves, so damaged text can't break a rule.
fn replay(pages: [Text], take board: Board) -> Board {
  claim result.is_same_puzzle_as(old board)
  claim never panics
  claim terminates

  for row, page in pages {
    if page.starts_with("r") { board.play(:file(row, :red)) }
    if page.starts_with("b") { board.play(:file(row, :blue)) }
    for at in 1..page.size {
      letter = Letter.of(page[at]) else continue
      board.play(:write(Spot { row, column: at - 1 }, letter))
    }
  }

  board
}
