// The headings that a deduction rests on, set out one above another as a hint shows them.
import ../rules/board { Board, Book, Spot }
import ../rules/squeeze { Fit, Gap, Neighbor, Span, first_difference, gap_for, span_of }

// `supposed` is a smudge, shown as the spare letter that leaves the most room.
pub type Glyph = known(u8) | supposed(u8) | unknown | asked

pub data Line { key row: Size, glyphs: List<Glyph> }

// `position` is where the two headings first differ. It's none if they're the same.
pub data Lineup { lines: List<Line>, position: Size? }

pub fn Lineup.has_row(self, row: Size) -> Bool { @lines.any(line => line.row == row) }

pub fn Lineup.supposes_letters(self) -> Bool {
  @lines.any(line => line.glyphs.any(glyph => glyph is :supposed(_)))
}

// Only the smudges before `depth` are spelled out, since the rest don't matter.
fn line(board: Board, row: Size, spelling: [u8], depth: Size) -> Line {
  glyphs = List.filled_by(board.width(), column => match board.cell(Spot { row, column }).letter() {
    some(letter) => Glyph.known(letter)
    none => if column < depth { :supposed(spelling[column]) } else { :unknown }
  })

  Line { row, glyphs }
}

// How many letters have to be read to put two spellings in order.
fn depth_of(first: [u8], second: [u8]) -> Size {
  first_difference(first, second).map(at => at + 1) else first.size
}

// The neighbor that turns a span away, and the span's best try at getting past it.
fn obstacle(gap: Gap, span: Span) -> (Neighbor, List<u8>)? {
  match gap.fit(span) {
    :too_early => (try gap.above, span.latest)
    :too_late => (try gap.below, span.earliest)
    :fits => none
  }
}

// A row, and the page that keeps it out of a book.
pub fn misfit_lineup(board: Board, row: Size, book: Book) -> Lineup {
  (neighbor, spelling) =
    obstacle(gap_for(board, row, book), span_of(board, row)) else panic("the row fits")
  depth = depth_of(neighbor.spelling, spelling)
  lines = [line(board, neighbor.row, neighbor.spelling, depth), line(board, row, spelling, depth)]
  Lineup {
    lines: lines.sorted_by(it => it.row),
    position: first_difference(neighbor.spelling, spelling),
  }
}

// A smudge, between the headings that squeeze it. If there's only one of those, then the smudge
// itself is the first place where that heading can differ from the smudge's own.
pub fn squeeze_lineup(board: Board, spot: Spot, book: Book) -> Lineup {
  gap = gap_for(board, spot.row, book)
  span = span_of(board, spot.row)
  spare = board.columns[spot.column].spare
  obstacles = spare.filter_map(letter => obstacle(gap, span.with_letter(spot.column, letter)))
  position = match (gap.above, gap.below) {
    (some(above), some(below)) => first_difference(above.spelling, below.spelling)
    else => some(spot.column)
  }

  var depth: Size = (position else 0) + 1
  for (neighbor, spelling) in obstacles {
    depth = max(depth, depth_of(neighbor.spelling, spelling))
  }

  // A row that's pressed from both sides has no one best spelling, so its smudges stay blank.
  (first, best_try) = obstacles.first() else panic("a squeeze turns some letter away")
  is_one_sided = obstacles.all(((neighbor, _)) => neighbor.row == first.row)
  var middle = line(board, spot.row, best_try, if is_one_sided { depth } else { 0 })
  middle.glyphs[spot.column] = :asked

  var lines = List<Line>()
  if gap.above is some(above) { lines.push(line(board, above.row, above.spelling, depth)) }
  lines.push(middle)
  if gap.below is some(below) { lines.push(line(board, below.row, below.spelling, depth)) }
  Lineup { lines, position }
}

// A letter that matches a neighbor's is turned away by a later letter, or because the whole heading
// would then be the same.
pub type Tie = lost_at(column: Size) | repeats(row: Size)

// How a letter would fare in a smudge.
pub data Ruling { key letter: u8, fit: Fit, is_spare: Bool, tie: Tie? }

fn tie_at(column: Size, gap: Gap, span: Span) -> Tie? {
  (neighbor, spelling) = try obstacle(gap, span)
  at = first_difference(neighbor.spelling, spelling) else return :repeats(neighbor.row)
  if at > column { :lost_at(at) } else { none }
}

// Gives a ruling for each letter from A to Z.
pub fn rulings(board: Board, spot: Spot, book: Book) -> List<Ruling> {
  gap = gap_for(board, spot.row, book)
  span = span_of(board, spot.row)
  var found = List<Ruling>()
  for letter in u8('A')..='Z' {
    tried = span.with_letter(spot.column, letter)
    is_spare = board.columns[spot.column].spare.has(letter)
    found.push(Ruling {
      letter,
      fit: gap.fit(tried),
      is_spare,
      tie: tie_at(spot.column, gap, tried),
    })
  }

  found
}
