// Pages of one book that anyone can see are out of order.
import ./answers { answers }
import ./board { Board, Spot, reading_of }

// `column` is where the two headings first differ, and is none if they're the same.
pub data Clash { upper: Size, lower: Size, column: Size? }

// Whether this is one of the letters that are at fault.
pub fn Clash.involves(self, spot: Spot) -> Bool {
  (spot.row == @upper or spot.row == @lower) and (@column is none or @column == spot.column)
}

// Whether the clash is there to see: two pages of one book have the same letters, none of them
// smudged, as far as its column. There the upper page's letter is the later.
pub spec fn Clash.is_plain_on(self, board: Board) -> Bool {
  alike = @column else board.width()
  @upper < @lower < board.height()
    and board.books[@upper] is not none
    and board.books[@upper] == board.books[@lower]
    and (@column is none or alike < board.width())
    and every at, column in board.columns {
      (above, below) = (column.cells[@upper], column.cells[@lower])
      at > alike
        or (above != :smudged
          and below != :smudged
          and if at < alike {
            reading_of(above) == reading_of(below)
          } else {
            reading_of(above) > reading_of(below)
          })
    }
}

// Only the letters before either heading's first smudge are compared. To reason about the smudges
// would do the player's thinking for them.
pub fn clash_between(board: Board, upper: Size, lower: Size) -> Clash? {
  require upper < lower < board.height()

  // The page never complains of something that could still come right.
  claim every answer: Board {
    if answers(answer, board) { result is none }
  }

  claim every clash: Clash {
    (result == clash)
      == (clash.upper == upper and clash.lower == lower and clash.is_plain_on(board))
  }

  if board.books[upper] is none or board.books[upper] != board.books[lower] { return none }
  for at, column in board.columns {
    above = try column.cells[upper].letter()
    below = try column.cells[lower].letter()
    if above < below { return none }
    if above == below { continue }

    prove every answer: Board {
      if answers(answer, board) { answer.heading(lower) < answer.heading(upper) }
    } by {
      if answers(answer, board) { less_past(answer.heading(lower), answer.heading(upper), at) }
    }

    return Clash { upper, lower, column: at }
  }

  prove every answer: Board {
    if answers(answer, board) { answer.heading(upper) == answer.heading(lower) }
  }

  Clash { upper, lower, column: none }
}

pub fn clashes(board: Board) -> List<Clash> {
  claim every answer: Board {
    if answers(answer, board) { result.is_empty() }
  }

  // It finds every clash that's there to see, and no other.
  claim every clash: Clash { result.has(clash) == clash.is_plain_on(board) }

  var found = List<Clash>()
  for lower in 0..board.height() {
    for upper in reverse 0..lower {
      invariant every clash: Clash {
        is_done = clash.lower < lower or (clash.lower == lower and clash.upper >= upper)
        found.has(clash) == (is_done and clash.is_plain_on(board))
      }

      if clash_between(board, upper, lower) is some(clash) { found.push(clash) }
    }
  }

  found
}
