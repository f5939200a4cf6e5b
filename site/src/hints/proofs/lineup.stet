// Why a picture that spells out only a few smudges says as much as the reasoning behind it.
part of lineup

// Whether a line spells its smudges at their earliest and their latest just as far as these depths.
spec fn is_spelled_to(line: Line, board: Board, early_depth: Size, late_depth: Size) -> Bool {
  line.row < board.height()
    and line.glyphs.size == board.width()
    and every at, glyph in line.glyphs {
      span = span_of(board, line.row)
      is_known = board.columns[at].cells[line.row] != :smudged
      glyph == :asked
        or (floor_of(glyph)
            == (if is_known or at < early_depth { some(span.earliest[at]) } else { none })
          and ceiling_of(glyph)
            == (if is_known or at < late_depth { some(span.latest[at]) } else { none }))
    }
}

spec fn is_asked_line(
  line: Line,
  board: Board,
  spot: Spot,
  early_depth: Size,
  late_depth: Size,
) -> Bool {
  line.row == spot.row
    and is_faithful(line, board)
    and is_spelled_to(line, board, early_depth, late_depth)
    and every at, glyph in line.glyphs { (glyph == :asked) == (at == spot.column) }
}

// Whether reading this far is enough to see the fault, if a span has it.
spec fn sees_fault(depth: Size, fault: Fit, gap: Gap, tried: Span) -> Bool {
  if gap.fit(tried) == fault and obstacle(gap, tried) is some((neighbor, spelling)) {
    neighbor.spelling.size == spelling.size and depth_of(neighbor.spelling, spelling) <= depth
  }
}

// Two spellings stay in the same order, whatever is done to the letters past that depth.
proof fn depth_is_enough(upper: [u8], lower: [u8], shown_upper: [u8], shown_lower: [u8]) {
  require upper.size == lower.size, shown_upper.size == upper.size, shown_lower.size == upper.size
  require every at in 0..depth_of(upper, lower) {
    shown_upper[at] == upper[at] and shown_lower[at] == lower[at]
  }

  claim (shown_upper >= shown_lower) == (upper >= lower)
}

// To leave a smudge open can only make two headings look more in order than they are.
proof fn open_smudges_leave_room(upper: [u8], lower: [u8], shown_upper: [u8], shown_lower: [u8]) {
  require upper.size == lower.size, shown_upper.size == upper.size, shown_lower.size == upper.size
  require every at in 0..upper.size {
    shown_upper[at] <= upper[at] and lower[at] <= shown_lower[at]
  }

  claim if shown_upper >= shown_lower { upper >= lower }
}

// If the letter in one column decides which side of a neighbor a heading falls, then the two are
// alike until that column.
proof fn alike_until_the_decider(neighbor: [u8], first: [u8], second: [u8], column: Size) {
  require column < neighbor.size, first.size == neighbor.size, second.size == neighbor.size
  require every at in 0..column { first[at] == second[at] }
  require (neighbor < first) != (neighbor < second) or (first < neighbor) != (second < neighbor)
  claim every at in 0..column { neighbor[at] == first[at] }
  claim depth_of(neighbor, second) > column

  if neighbor[..column] != first[..column] {
    less_before(neighbor, first, column)
    less_before(neighbor, second, column)
  }
}

// The line above turns away just the letters that are too early, and begins like the smudge's own
// if there are any.
proof fn top_line_agrees(
  board: Board,
  spot: Spot,
  book: Book,
  top: Line,
  middle: Line,
  depth_above: Size,
  depth_below: Size,
  depth: Size,
) {
  require is_squeeze(board, spot, book), depth >= depth_above
  require is_asked_line(middle, board, spot, depth_below, depth_above)
  require is_spelled_to(top, board, depth, 0), not top.glyphs.has(:asked)

  spec gap = gap_for(board, spot.row, book)
  spec span = span_of(board, spot.row)
  spec above = span_of(board, top.row).earliest

  require gap.above == Neighbor { row: top.row, spelling: above }
  require every letter: Letter {
    sees_fault(depth_above, :too_early, gap, span.with_letter(spot.column, letter))
  }

  claim every letter: Letter {
    (earliest_in(top, letter) >= latest_in(middle, letter))
      == (fit_of(board, spot, book, letter) == :too_early)
  } by {
    tried = span.with_letter(spot.column, letter).latest
    open_smudges_leave_room(above, tried, earliest_in(top, letter), latest_in(middle, letter))
    if fit_of(board, spot, book, letter) == :too_early {
      depth_is_enough(above, tried, earliest_in(top, letter), latest_in(middle, letter))
    }
  }

  claim every letter: Letter {
    if fit_of(board, spot, book, letter) == :too_early { begin_alike(top, middle, spot.column) }
  } by {
    alike_until_the_decider(
      above,
      span.latest,
      span.with_letter(spot.column, letter).latest,
      spot.column,
    )
  }
}

// Likewise for the line below, and the letters that are too late.
proof fn bottom_line_agrees(
  board: Board,
  spot: Spot,
  book: Book,
  middle: Line,
  bottom: Line,
  depth_above: Size,
  depth_below: Size,
  depth: Size,
) {
  require is_squeeze(board, spot, book), depth >= depth_below
  require is_asked_line(middle, board, spot, depth_below, depth_above)
  require is_spelled_to(bottom, board, 0, depth), not bottom.glyphs.has(:asked)

  spec gap = gap_for(board, spot.row, book)
  spec span = span_of(board, spot.row)
  spec below = span_of(board, bottom.row).latest

  require gap.below == Neighbor { row: bottom.row, spelling: below }
  require every letter: Letter {
    sees_fault(depth_below, :too_late, gap, span.with_letter(spot.column, letter))
  }

  claim every letter: Letter {
    if fit_of(board, spot, book, letter) != :too_early {
      (earliest_in(middle, letter) >= latest_in(bottom, letter))
        == (fit_of(board, spot, book, letter) == :too_late)
    }
  } by {
    tried = span.with_letter(spot.column, letter).earliest
    open_smudges_leave_room(tried, below, earliest_in(middle, letter), latest_in(bottom, letter))
    if fit_of(board, spot, book, letter) == :too_late {
      depth_is_enough(below, tried, latest_in(bottom, letter), earliest_in(middle, letter))
    }
  }

  claim every letter: Letter {
    if fit_of(board, spot, book, letter) == :too_late { begin_alike(middle, bottom, spot.column) }
  } by {
    alike_until_the_decider(
      below,
      span.earliest,
      span.with_letter(spot.column, letter).earliest,
      spot.column,
    )
  }
}
