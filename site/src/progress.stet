// What the browser remembers between visits.
import json { Json }
import ./puzzles/catalog { PuzzleId }
import ./rules/board { Board, Spot }
import ./rules/column { Letter }

// In order, from the worst to the best.
pub type Outcome = unsolved | solved | unaided

// `pages` has a line for each row, such as "rWI?I": its book's initial or a dash, then its letters.
// `best` outlasts playing the puzzle again.
pub data Attempt { pages: List<Text> = [], hints: Size = 0, best: Outcome = :unsolved }

// `latest` and the keys of `attempts` are puzzles' slugs.
pub data Progress { latest: Text = "", attempts: Map<Text, Attempt> = Map() }

Outcome is Json
Attempt is Json
Progress is Json

pub fn Progress.attempt(self, id: PuzzleId) -> Attempt { @attempts.get(id.slug()) else Attempt {} }

pub fn Progress.record(edit self, id: PuzzleId, board: Board, hints: Size) {
  outcome: Outcome = if not board.is_solved() {
    :unsolved
  } else if hints > 0 {
    :solved
  } else {
    :unaided
  }

  earlier = @attempt(id).best
  best = if Int(outcome) > Int(earlier) { outcome } else { earlier }
  @attempts[id.slug()] = Attempt { pages: pages_of(board), hints, best }
  @latest = id.slug()
}

// A board with no marks has no lines, so that it doesn't count as begun.
fn pages_of(board: Board) -> List<Text> {
  if board.is_untouched() { return [] }
  List.filled_by(board.height(), row => {
    book = board.books[row].map(it => it.name.first_bytes(1)) else "-"
    "{book}{board.heading(row).utf8_lossy()}"
  })
}

// Makes the saved marks as ordinary moves, so damaged text can't break a rule.
pub fn Attempt.replay(self, take board: Board) -> Board {
  claim result.is_same_puzzle_as(old board)

  for row, page in @pages {
    if page.starts_with("r") { board.play(:file(row, :red)) }
    if page.starts_with("b") { board.play(:file(row, :blue)) }
    for at in 1..page.size {
      letter = Letter.of(page[at]) else continue
      board.play(:write(Spot { row, column: at - 1 }, letter))
    }
  }

  board
}
