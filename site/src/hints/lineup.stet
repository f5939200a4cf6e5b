// The headings that a deduction rests on, set out one above another as a hint shows them.
import ../rules/answers { can_be_finished }
import ../rules/board { Board, Book, Spot }
import ../rules/column { Letter }
import ../rules/deduction { Deduction, fit_of }
import ../rules/squeeze {
  Fit, Gap, Neighbor, Span, first_difference, gap_for, gap_has_room, span_of,
}
import ./reading {
  begin_alike, ceiling_of, demonstrates, earliest_in, floor_of, is_faithful, is_out_of_order,
  latest_in, sets_out_squeeze,
}

part proofs/lineup

// A smudge that matters is shown as the spare letter that leaves the most room. That's its column's
// first if the heading has to come early, its last if it has to come late, and both in a pinch.
pub type Glyph = known(u8) | at_least(u8) | at_most(u8) | between(u8, u8) | unknown | asked

pub data Line { key row: Size, glyphs: List<Glyph> }

// `position` is where the two headings first differ. It's none if they're the same.
pub data Lineup { lines: List<Line>, position: Size? }

pub fn Lineup.has_row(self, row: Size) -> Bool { @lines.any(line => line.row == row) }

pub fn Line.has_dots(self) -> Bool {
  @glyphs.any(glyph => glyph is :at_least(_) | :at_most(_) | :between(_, _))
}

// The smudges before `early_depth` are shown at their earliest, and those before `late_depth` at
// their latest. The rest don't matter.
fn line(board: Board, row: Size, early_depth: Size = 0, late_depth: Size = 0) -> Line {
  require row < board.height()
  claim result.row == row and is_faithful(result, board) and not result.glyphs.has(:asked)
  claim is_spelled_to(result, board, early_depth, late_depth)

  span = span_of(board, row)
  glyphs = List.filled_by(board.width(), column => {
    if board.cell(Spot { row, column }).letter() is some(letter) { return Glyph.known(letter) }
    match (column < early_depth, column < late_depth) {
      (true, true) => :between(span.earliest[column], span.latest[column])
      (true, false) => :at_least(span.earliest[column])
      (false, true) => :at_most(span.latest[column])
      (false, false) => :unknown
    }
  })

  Line { row, glyphs }
}

// How many letters have to be read to put two spellings in order.
fn depth_of(first: [u8], second: [u8]) -> Size {
  first_difference(first, second).map(at => at + 1) else first.size
}

// The neighbor that turns a span away, and the span's best try at getting past it.
fn obstacle(gap: Gap, span: Span) -> (Neighbor, List<u8>)? {
  match gap.fit(span) {
    :too_early => (try gap.above, span.latest)
    :too_late => (try gap.below, span.earliest)
    :fits => none
  }
}

// A row, and the page that keeps it out of a book.
pub fn misfit_lineup(board: Board, row: Size, book: Book) -> Lineup {
  proved require Deduction.out_of_order(row, book).has_grounds_in(board)
  claim demonstrates(result, :out_of_order(row, book), board)

  (neighbor, _) =
    obstacle(gap_for(board, row, book), span_of(board, row)) else panic("the row fits")
  (upper, lower) = (min(row, neighbor.row), max(row, neighbor.row))
  (earliest, latest) = (span_of(board, upper).earliest, span_of(board, lower).latest)
  depth = depth_of(earliest, latest)
  lines = [line(board, upper, early_depth: depth), line(board, lower, late_depth: depth)]
  prove every tried: u8 { earliest_in(lines[0], tried) >= latest_in(lines[1], tried) } by {
    depth_is_enough(earliest, latest, earliest_in(lines[0], tried), latest_in(lines[1], tried))
  }

  Lineup { lines, position: first_difference(earliest, latest) }
}

// Whether a row could go in a book, but not with just any spare letter in this smudge.
pub spec fn is_squeeze(board: Board, spot: Spot, book: Book) -> Bool {
  board.contains(spot)
    and board.cell(spot) == :smudged
    and gap_for(board, spot.row, book).fit(span_of(board, spot.row)) == :fits
    and any spare in board.columns[spot.column].spare { fit_of(board, spot, book, spare) != :fits }
}

// How many letters have to be read to see why every letter that has this fault does. The ones that
// aren't spare count too, since a hint says how much room there is.
fn depth_to_see(fault: Fit, gap: Gap, span: Span, column: Size) -> Size {
  require column < span.earliest.size
  proved require gap.has_width(span.earliest.size)
  claim every letter: Letter {
    sees_fault(result, fault, gap, span.with_letter(column, letter))
  }

  var depth: Size = 0
  for letter in u8('A')..'Z' + 1 {
    invariant every done: Letter {
      if done < letter {
        sees_fault(depth, fault, gap, span.with_letter(column, done))
      }
    }

    tried = span.with_letter(column, letter)
    if gap.fit(tried) == fault and obstacle(gap, tried) is some((neighbor, spelling)) {
      depth = max(depth, depth_of(neighbor.spelling, spelling))
    }
  }

  depth
}

// A smudge, between the headings that squeeze it. If there's only one of those, then the smudge
// itself is the first place where that heading can differ from the smudge's own.
pub fn squeeze_lineup(board: Board, spot: Spot, book: Book) -> Lineup {
  proved require can_be_finished(board), is_squeeze(board, spot, book)
  claim sets_out_squeeze(result, board, spot, book)

  // The picture turns away just the letters that the reasoning did.
  claim every letter: Letter {
    is_out_of_order(result, letter) == (fit_of(board, spot, book, letter) != :fits)
  }

  gap = gap_for(board, spot.row, book)
  span = span_of(board, spot.row)
  position = match (gap.above, gap.below) {
    (some(above), some(below)) => first_difference(above.spelling, below.spelling)
    else => some(spot.column)
  }

  to_position: Size = position.map(at => at + 1) else board.width()
  depth_above = depth_to_see(:too_early, gap, span, spot.column)
  depth_below = depth_to_see(:too_late, gap, span, spot.column)
  var middle = line(board, spot.row, early_depth: depth_below, late_depth: depth_above)
  middle.glyphs[spot.column] = :asked
  spec asked = middle
  prove is_asked_line(asked, board, spot, depth_below, depth_above)

  var lines = List<Line>()
  if gap.above is some(above) {
    depth = max(depth_above, to_position)
    top = line(board, above.row, early_depth: depth)
    proof top_line_agrees(board, spot, book, top, asked, depth_above, depth_below, depth)
    lines.push(top)
  }

  lines.push(middle)
  if gap.below is some(below) {
    depth = max(depth_below, to_position)
    bottom = line(board, below.row, late_depth: depth)
    proof bottom_line_agrees(board, spot, book, asked, bottom, depth_above, depth_below, depth)
    lines.push(bottom)
  }

  proof gap_has_room(board, spot.row, book)
  Lineup { lines, position }
}

// How a heading begins, with the spares that leave the most room. It's exact if no others would
// spell it differently.
pub data Opening { row: Size, letters: Text, is_whole: Bool, is_exact: Bool }

// A letter that matches a neighbor's is turned away by a later letter, or because the whole heading
// would then be the same. These are the two headings, at least as far as it takes to see that.
pub data Tie { own: Opening, neighbor: Opening }

// How a letter would fare in a smudge.
pub data Ruling { key letter: u8, fit: Fit, is_spare: Bool, tie: Tie? }

fn opening(row: Size, span: Span, letters: [u8]) -> Opening {
  require letters.size <= span.earliest.size

  Opening {
    row,
    letters: letters.utf8_lossy(),
    is_whole: letters.size == span.earliest.size,
    is_exact: span.earliest[..letters.size] == span.latest[..letters.size],
  }
}

fn tie_at(board: Board, spot: Spot, gap: Gap, span: Span) -> Tie? {
  (neighbor, spelling) = try obstacle(gap, span)
  if first_difference(neighbor.spelling, spelling) is some(at) and at <= spot.column { return none }
  depth = depth_of(neighbor.spelling, spelling)

  // A neighbor that has no smudges is easier to find by its whole name.
  shown = if board.heading(neighbor.row).has('?') { depth } else { board.width() }
  Tie {
    own: opening(spot.row, span, spelling[..depth]),
    neighbor: opening(neighbor.row, span_of(board, neighbor.row), neighbor.spelling[..shown]),
  }
}

// Gives a ruling for each letter from A to Z.
pub fn rulings(board: Board, spot: Spot, book: Book) -> List<Ruling> {
  gap = gap_for(board, spot.row, book)
  span = span_of(board, spot.row)
  var found = List<Ruling>()
  for letter in u8('A')..='Z' {
    tried = span.with_letter(spot.column, letter)
    is_spare = board.columns[spot.column].spare.has(letter)
    found.push(Ruling {
      letter,
      fit: gap.fit(tried),
      is_spare,
      tie: tie_at(board, spot, gap, tried),
    })
  }

  found
}
