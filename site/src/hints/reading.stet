// What a hint's picture tells someone who only looks at it. Only claims and proofs use this.
import ../rules/board { Board, Book, Spot, reading_of }
import ../rules/deduction { Deduction }
import ./lineup { Glyph, Line, Lineup }

// The letter that a glyph shows its cell to be no earlier than, if any.
pub spec fn floor_of(glyph: Glyph) -> u8? {
  match glyph {
    :known(letter) | :at_least(letter) | :between(letter, _) => letter
    else => none
  }
}

pub spec fn ceiling_of(glyph: Glyph) -> u8? {
  match glyph {
    :known(letter) | :at_most(letter) | :between(_, letter) => letter
    else => none
  }
}

// A line spelled as early as it allows, with `tried` in place of any question mark.
pub spec fn earliest_in(line: Line, tried: u8) -> [u8] {
  line.glyphs.map(glyph => if glyph == :asked { tried } else { floor_of(glyph) else 'A' })
}

pub spec fn latest_in(line: Line, tried: u8) -> [u8] {
  line.glyphs.map(glyph => if glyph == :asked { tried } else { ceiling_of(glyph) else 'Z' })
}

// Whether some line fails to come before the next, however the two are spelled.
pub spec fn is_out_of_order(lineup: Lineup, tried: u8) -> Bool {
  any at in 1..lineup.lines.size {
    earliest_in(lineup.lines[at - 1], tried) >= latest_in(lineup.lines[at], tried)
  }
}

// A line has its row's letters, and a smudge is shown only as its column's first or last spare.
pub spec fn is_faithful(line: Line, board: Board) -> Bool {
  line.row < board.height()
    and line.glyphs.size == board.width()
    and every at, column in board.columns {
      (glyph, cell) = (line.glyphs[at], column.cells[line.row])
      if cell != :smudged {
        glyph == :known(reading_of(cell))
      } else {
        glyph is not :known(_)
          and (if floor_of(glyph) is some(first) { column.spare.min() is some(it) and it == first })
          and (if ceiling_of(glyph) is some(last) { column.spare.max() is some(it) and it == last })
      }
    }
}

// A lineup has this row and at least one page of this book, faithfully and in the pile's order.
pub spec fn sets_out(lineup: Lineup, board: Board, row: Size, book: Book) -> Bool {
  lineup.lines.size >= 2
    and (any line in lineup.lines { line.row == row })
    and (every line in lineup.lines {
      is_faithful(line, board) and (line.row == row or board.books[line.row] == book)
    })
    and every at in 1..lineup.lines.size { lineup.lines[at - 1].row < lineup.lines[at].row }
}

// Whether two lines both show their first `count` letters, and show the same ones.
pub spec fn begin_alike(upper: Line, lower: Line, count: Size) -> Bool {
  count <= upper.glyphs.size and count <= lower.glyphs.size and every at in 0..count {
    floor_of(upper.glyphs[at]) is not none
      and floor_of(upper.glyphs[at]) == ceiling_of(lower.glyphs[at])
  }
}

// The top and bottom lines are alike as far as the pointer, and show different letters there. With
// no pointer, they're alike to the end.
pub spec fn points_at_first_difference(lineup: Lineup) -> Bool {
  upper = lineup.lines.first() else return false
  lower = lineup.lines.last() else return false
  at = lineup.position else return begin_alike(upper, lower, upper.glyphs.size)
  at < upper.glyphs.size
    and at < lower.glyphs.size
    and begin_alike(upper, lower, at)
    and floor_of(upper.glyphs[at]) is some(above)
    and ceiling_of(lower.glyphs[at]) is some(below)
    and above != below
}

// A smudge is shown as the one question mark, with a page above it if its book has any, and a page
// below likewise. Between two pages, the pointer is where they first differ. Beside one, it's at
// the smudge, and the lines are alike until then.
pub spec fn sets_out_squeeze(lineup: Lineup, board: Board, spot: Spot, book: Book) -> Bool {
  has_above = any row, filed in board.books { row < spot.row and filed == book }
  has_below = any row, filed in board.books { row > spot.row and filed == book }
  sets_out(lineup, board, spot.row, book)
    and lineup.lines.size == 1 + Int(has_above) + Int(has_below)
    and lineup.lines[Int(has_above)].row == spot.row
    and (every line in lineup.lines {
      every column, glyph in line.glyphs {
        (glyph == :asked) == (line.row == spot.row and column == spot.column)
      }
    })
    and if has_above and has_below {
      lineup.position is not none and points_at_first_difference(lineup)
    } else {
      lineup.position == spot.column and begin_alike(lineup.lines[0], lineup.lines[1], spot.column)
    }
}

// Whether a picture is true of the board, and is enough by itself to give a deduction's verdict.
pub spec fn demonstrates(picture: Lineup?, deduction: Deduction, board: Board) -> Bool {
  lineup = picture else return deduction is :last_letter(_, _)
  match deduction {
    :out_of_order(row, book) => sets_out(lineup, board, row, book)
      and lineup.lines.size == 2
      and points_at_first_difference(lineup)
      and every tried: u8 { is_out_of_order(lineup, tried) }
    :no_room(spot, book) => spot.column < board.width()
      and sets_out_squeeze(lineup, board, spot, book)
      and every spare in board.columns[spot.column].spare { is_out_of_order(lineup, spare) }
    :squeezed(spot, book, letter) => spot.column < board.width()
      and sets_out_squeeze(lineup, board, spot, book)
      and every spare in board.columns[spot.column].spare {
        is_out_of_order(lineup, spare) == (spare != letter)
      }
    :last_letter(_, _) => false
  }
}
