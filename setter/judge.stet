// Scores a draft by how much fun it would be to solve.
import /site/src/rules/board { Board, Book, Spot }
import /site/src/rules/deduction { Deduction, deductions }
import /site/src/rules/level { Level }
import /site/src/rules/puzzle { solve }
import /site/src/rules/squeeze { gap_for, span_of }

// The most rows whose book should stay hidden until some letters have been found.
table hidden_rows_wanted(level: Level) -> Int {
  :hamlet  => 0
  :village => 2
  :town    => 4
  :city    => 7
}

// The most times that a row should be filed by trying every spare letter in it.
table hard_steps_allowed(level: Level) -> Int {
  :hamlet or :village => 0
  :town               => 1
  :city               => 3
}

// Returns none unless reasoning leads to these very headings, in two well-shuffled books.
pub fn score(headings: [Text], level: Level) -> Int? {
  var board = try Board.parse(headings)
  if board.columns.any(column => column.listed.size > level.deepest_list) { return none }
  board.play(:file(0, :red))
  solution = try solve(board)
  if not spells(solution.answer, headings) or not is_well_shuffled(solution.answer) { return none }

  hard_steps = solution.steps.count(step => step is :no_room(_, _))
  if hard_steps > hard_steps_allowed(level) { return none }

  10 * hard_steps
    + 6 * min(hidden_rows(board), hidden_rows_wanted(level))
    + 4 * overlap(solution.answer)
    + letters_score(board, solution.steps)
    - 20 * blemishes(board)
}

fn spells(answer: Board, headings: [Text]) -> Bool {
  for row, heading in headings {
    if answer.heading(row) != heading.upper_ascii().bytes { return false }
  }

  true
}

// The books are the same size, and neither has four rows running.
fn is_well_shuffled(answer: Board) -> Bool {
  for row in 3..answer.height() {
    if answer.books[row - 3..row].all(book => book == answer.books[row]) { return false }
  }

  answer.rows_of(:red).size == answer.rows_of(:blue).size
}

// Counts the rows that have no smudge or too many, and the columns that have little to choose from.
fn blemishes(board: Board) -> Int {
  var count = 0
  for row in 0..board.height() {
    smudges = board.heading(row).count(letter => letter == '?')
    count += Int(smudges == 0) + max(0, smudges - (board.width() + 1) / 2)
  }

  for column in board.columns {
    different = Set.of(column.listed).size
    count += Int(different < 2) + max(0, column.listed.size - different - 1)
  }

  count
}

// The rows that can't be filed just by comparing headings as they're printed.
fn hidden_rows(take board: Board) -> Int {
  loop {
    plain = deductions(board).filter(step => step is :out_of_order(_, _))
    if plain.is_empty() { return board.books.count(book => book is none) }
    for step in plain { board.play(step.move()) }
  }
}

// Counts the rows that begin like a row of the other book. Books from opposite ends of the
// alphabet would be too easy to tell apart.
fn overlap(answer: Board) -> Int {
  reds = answer.rows_of(:red).map(row => answer.heading(row)[0])
  blues = answer.rows_of(:blue).map(row => answer.heading(row)[0])
  min(reds.count(letter => blues.has(letter)), blues.count(letter => reds.has(letter)))
}

// A squeeze is best when it turns letters away on both sides. That earns a bonus only once in each
// column, or the search would play the same trick in every last column.
fn letters_score(take board: Board, steps: [Deduction]) -> Int {
  var total = 0, pinched_columns = Set<Size>()
  for step in steps {
    if step is :last_letter(_, _) { total += 2 }
    if step is :squeezed(spot, book, _) {
      total += if gap_for(board, spot.row, book).is_closed() { 7 } else { 5 }
      if is_pinched(board, spot, book) { pinched_columns.add(spot.column) }
    }

    board.play(step.move())
  }

  total + 10 * pinched_columns.size
}

fn is_pinched(board: Board, spot: Spot, book: Book) -> Bool {
  gap = gap_for(board, spot.row, book)
  span = span_of(board, spot.row)
  spare = board.columns[spot.column].spare
  fits = spare.map(letter => gap.fit(span.with_letter(spot.column, letter)))
  fits.has(:too_early) and fits.has(:too_late)
}
