// The steps of reasoning that solve a puzzle. The hints explain these, and the setter keeps only
// puzzles that they can finish.
import ./answers { answers, can_be_finished, is_open, shows }
import ./board { Board, Book, Move, Spot }
import ./column { Letter }
import ./squeeze { Fit, gap_for, span_of }

pub type Deduction =
  // The row can't be in this book however it's spelled, so it's in the other.
  | out_of_order(row: Size, book: Book)
  // In this book none of the spare letters would fit the smudge, so its row is in the other.
  | no_room(spot: Spot, book: Book)
  // The row is in this book, and its neighbors leave room for only one of the spare letters.
  | squeezed(spot: Spot, book: Book, letter: Letter)
  // The column has no other letter left.
  | last_letter(spot: Spot, letter: Letter)

pub fn Deduction.move(self) -> Move {
  match self {
    :out_of_order(row, book) => :file(row, book.other())
    :no_room(spot, book) => :file(spot.row, book.other())
    :squeezed(spot, _, letter) | :last_letter(spot, letter) => :write(spot, letter)
  }
}

// Whether the reason that a deduction gives is so, which is what its explanation goes on to show.
pub spec fn Deduction.has_grounds_in(self, board: Board) -> Bool {
  match self {
    :out_of_order(row, book) =>
      row < board.height() and gap_for(board, row, book).fit(span_of(board, row)) != :fits
    :no_room(spot, book) => is_smudge(board, spot)
      and gap_for(board, spot.row, book).fit(span_of(board, spot.row)) == :fits
      and every spare in board.columns[spot.column].spare {
        fit_of(board, spot, book, spare) != :fits
      }
    :squeezed(spot, book, letter) => is_smudge(board, spot)
      and board.books[spot.row] == book
      and board.columns[spot.column].spare.has(letter)
      and (any spare in board.columns[spot.column].spare { spare != letter })
      and every spare in board.columns[spot.column].spare {
        (fit_of(board, spot, book, spare) == :fits) == (spare == letter)
      }
    :last_letter(spot, letter) => is_smudge(board, spot)
      and every spare in board.columns[spot.column].spare { spare == letter }
  }
}

spec fn is_smudge(board: Board, spot: Spot) -> Bool {
  board.contains(spot) and board.cell(spot) == :smudged
}

// How a letter would fare in a smudge, if its row were in this book.
pub spec fn fit_of(board: Board, spot: Spot, book: Book, letter: Letter) -> Fit {
  require board.contains(spot)

  gap_for(board, spot.row, book).fit(span_of(board, spot.row).with_letter(spot.column, letter))
}

// Whether this move has yet to be made, and every answer to the board makes it.
pub spec fn is_forced(board: Board, move: Move) -> Bool {
  is_open(board, move) and every answer: Board {
    if answers(answer, board) { shows(answer, move) }
  }
}

// A forced move can be made, unless the board is past finishing.
pub proof fn forced_move_is_allowed(board: Board, move: Move) {
  require can_be_finished(board), is_forced(board, move)
  claim board.allows(move)
}

// The spare letters that could go in a smudge, if its row were in this book.
pub fn letters_that_fit(board: Board, spot: Spot, book: Book) -> List<Letter> {
  require board.contains(spot), board.cell(spot) == :smudged
  claim every answer: Board {
    if answers(answer, board) and answer.books[spot.row] == book {
      answer.cell(spot) is :written(letter) and result.has(letter)
    }
  }

  claim every letter: Letter {
    result.has(letter)
      == (board.columns[spot.column].spare.has(letter)
        and fit_of(board, spot, book, letter) == :fits)
  }

  gap = gap_for(board, spot.row, book)
  span = span_of(board, spot.row)
  spare = board.columns[spot.column].spare
  spare.filter(letter => gap.fit(span.with_letter(spot.column, letter)) == :fits)
}

// The letter that a list has, if it has just one, however many times.
fn only_letter(letters: [Letter]) -> Letter? {
  claim if result is some(only) {
    every letter in letters { letter == only }
  }

  claim (result is not none)
    == (letters.size > 0 and every letter in letters { letter == letters[0] })

  first = try letters.first()
  if letters.all(letter => letter == first) { first } else { none }
}

pub fn deduce_letter(board: Board, spot: Spot) -> Deduction? {
  require board.contains(spot)
  claim if result is some(deduction) { is_forced(board, deduction.move()) }
  claim if result is some(deduction) { deduction.has_grounds_in(board) }
  claim if result is some(deduction) { deduction.move().writes_in(spot) }
  claim every other: Deduction {
    if other.move().writes_in(spot) and other.has_grounds_in(board) { result is not none }
  }

  if board.cell(spot) != :smudged { return none }
  if only_letter(board.columns[spot.column].spare) is some(letter) {
    return :last_letter(spot, letter)
  }

  book = try board.books[spot.row]
  :squeezed(spot, book, try only_letter(letters_that_fit(board, spot, book)))
}

// A reason why a row can't be in this book.
fn rule_out(board: Board, row: Size, book: Book) -> Deduction? {
  require row < board.height(), board.books[row] is none
  claim if result is some(deduction) { is_forced(board, deduction.move()) }
  claim if result is some(deduction) { deduction.has_grounds_in(board) }

  if gap_for(board, row, book).fit(span_of(board, row)) != :fits { return :out_of_order(row, book) }
  for column in 0..board.width() {
    spot = Spot { row, column }
    if board.cell(spot) == :smudged and letters_that_fit(board, spot, book).is_empty() {
      return :no_room(spot, book)
    }
  }

  none
}

// Everything that follows from the board in one step.
pub fn deductions(board: Board) -> List<Deduction> {
  claim every deduction in result { is_forced(board, deduction.move()) }
  claim every deduction in result { deduction.has_grounds_in(board) }

  var found = List<Deduction>()
  for row in 0..board.height() {
    for book in Book.all {
      if board.books[row] is none and rule_out(board, row, book) is some(deduction) {
        found.push(deduction)
      }
    }

    for column in 0..board.width() {
      if deduce_letter(board, Spot { row, column }) is some(deduction) { found.push(deduction) }
    }
  }

  found
}

// The step to take next. A squeeze between two headings is the heart of the game, so it comes
// first, and the hardest kind of step is kept for when there's nothing else.
pub fn next_deduction(board: Board) -> Deduction? {
  claim if result is some(deduction) { is_forced(board, deduction.move()) }
  claim if result is some(deduction) { deduction.has_grounds_in(board) }

  deductions(board).min_by(deduction => match deduction {
    :squeezed(spot, book, _) => if gap_for(board, spot.row, book).is_closed() { 0 } else { 3 }
    :out_of_order(_, _) => 1
    :last_letter(_, _) => 2
    :no_room(_, _) => 4
  })
}
