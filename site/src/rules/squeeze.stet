// How the headings above and below a row hem it in, even while they still have smudges.
import ./answers { answers, can_be_finished }
import ./board { Board, Book, Spot }
import ./column { Letter }

// The earliest and the latest that a heading could be spelled with the letters that are spare.
pub data Span { earliest: List<u8>, latest: List<u8> } where earliest.size == latest.size

pub spec fn Span.covers(self, heading: [u8]) -> Bool {
  heading.size == @earliest.size
    and every at, letter in heading { @earliest[at] <= letter <= @latest[at] }
}

// A spelling that's no later at any letter is no later in the alphabet.
proof fn letters_bound_order(low: [u8], high: [u8]) {
  require low.size == high.size, every at, letter in low { letter <= high[at] }
  claim low <= high
}

proof fn span_bounds_order(span: Span, heading: [u8]) {
  about span.covers(heading)
  claim if span.covers(heading) { span.earliest <= heading and heading <= span.latest }

  if span.covers(heading) {
    letters_bound_order(span.earliest, heading)
    letters_bound_order(heading, span.latest)
  }
}

pub fn span_of(board: Board, row: Size) -> Span {
  require row < board.height()
  claim result.earliest.size == board.width()
  claim every answer: Board {
    if answers(answer, board) { result.covers(answer.heading(row)) }
  }

  Span {
    earliest: board.columns.map(it => it.cells[row].letter() else (it.spare.min() else 'A')),
    latest: board.columns.map(it => it.cells[row].letter() else (it.spare.max() else 'Z')),
  }
}

// The span that's left once one letter is settled.
pub fn Span.with_letter(self, column: Size, letter: Letter) -> Span {
  require column < @earliest.size

  var earliest = copy @earliest, latest = copy @latest
  earliest[column] = letter
  latest[column] = letter
  Span { earliest, latest }
}

// Another row of the same book, spelled in the way that leaves the most room.
pub data Neighbor { row: Size, spelling: List<u8> }

// The two headings that a row has to come between. Either may be missing, at the ends of a book.
pub data Gap { above: Neighbor?, below: Neighbor? }

pub fn Gap.is_closed(self) -> Bool { @above is not none and @below is not none }

pub spec fn Gap.has_width(self, width: Size) -> Bool {
  (if @above is some(above) { above.spelling.size == width })
    and (if @below is some(below) { below.spelling.size == width })
}

pub spec fn Gap.surrounds(self, heading: [u8]) -> Bool {
  (if @above is some(above) { above.spelling < heading })
    and (if @below is some(below) { heading < below.spelling })
}

// The gap that a row would have to fit, if it were in this book. The headings that squeeze it most
// are usually the nearest, but a badly smudged one may say less than the one beyond it.
pub fn gap_for(board: Board, row: Size, book: Book) -> Gap {
  require row < board.height()
  claim every answer: Board {
    if answers(answer, board) and answer.books[row] == book {
      result.surrounds(answer.heading(row))
    }
  }

  Gap { above: neighbor_above(board, row, book), below: neighbor_below(board, row, book) }
}

// While a board can be finished, two pages of one book can't be spelled alike at best.
pub proof fn gap_has_room(board: Board, row: Size, book: Book) {
  require row < board.height(), can_be_finished(board)

  spec gap = gap_for(board, row, book)
  claim if gap.above is some(above) and gap.below is some(below) { above.spelling < below.spelling }
}

fn neighbor_above(board: Board, row: Size, book: Book) -> Neighbor? {
  require row < board.height()
  claim if result is some(it) {
    it.row < row and board.books[it.row] == book and it.spelling == span_of(board, it.row).earliest
  }

  claim (result is none) == every other in 0..row { board.books[other] != book }

  var best: Neighbor? = none
  for other in 0..row {
    if board.books[other] != book { continue }
    spelling = span_of(board, other).earliest
    if best is some(it) and it.spelling > spelling { continue }
    best = Neighbor { row: other, spelling }
  }

  best
}

fn neighbor_below(board: Board, row: Size, book: Book) -> Neighbor? {
  require row < board.height()
  claim if result is some(it) {
    row < it.row < board.height()
      and board.books[it.row] == book
      and it.spelling == span_of(board, it.row).latest
  }

  claim (result is none) == every other in row + 1..board.height() { board.books[other] != book }

  var best: Neighbor? = none
  for other in reverse row + 1..board.height() {
    if board.books[other] != book { continue }
    spelling = span_of(board, other).latest
    if best is some(it) and it.spelling < spelling { continue }
    best = Neighbor { row: other, spelling }
  }

  best
}

pub type Fit = too_early | fits | too_late

pub fn Gap.fit(self, span: Span) -> Fit {
  // Nothing that could go in the gap is ever turned away.
  claim every heading: List<u8> {
    if span.covers(heading) and @surrounds(heading) { result == :fits }
  }

  if @above is some(above) and span.latest <= above.spelling { return :too_early }
  if @below is some(below) and span.earliest >= below.spelling { return :too_late }
  :fits
}

// The position at which two spellings first differ, counting from 0.
pub fn first_difference(first: [u8], second: [u8]) -> Size? {
  require first.size == second.size
  claim (result is none) == (first == second)
  claim if result is some(at) {
    at < first.size and first[..at] == second[..at] and first[at] != second[at]
  }

  for at, letter in first {
    if letter != second[at] { return at }
  }

  none
}
