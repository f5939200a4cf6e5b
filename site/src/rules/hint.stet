// Chooses the hint to give, whatever state the player has got the board into.
import ./answers { answers, can_be_finished, keeps_marks, shows }
import ./board { Board, Book, Move, Spot }
import ./clash { clashes }
import ./deduction {
  Deduction, deduce_letter, deductions, forced_move_is_allowed, is_forced, next_deduction,
}
import ./puzzle { Puzzle, has_no_third_answer }

pub type Hint =
  | wrong_book(row: Size)
  | wrong_letter(spot: Spot)
  // Nothing follows until the top page has a book. It's a free choice if no page has one yet.
  | top_page(book: Book)
  | step(Deduction)

pub fn Hint.move(self) -> Move {
  match self {
    :wrong_book(row) => :unfile(row)
    :wrong_letter(spot) => :erase(spot)
    :top_page(book) => :file(0, book)
    :step(deduction) => deduction.move()
  }
}

pub fn Hint.is_mistake(self) -> Bool { self is :wrong_book(_) | :wrong_letter(_) }

// Whether the player has picked a smudge that has to wait for this. A pick stays on a letter once
// that's written, and then asks for nothing.
pub fn Hint.puts_off(self, picked: Spot, board: Board) -> Bool {
  board.contains(picked)
    and board.cell(picked) == :smudged
    and not @is_mistake()
    and not @move().writes_in(picked)
}

// Whether what a hint says of a board is so. `start` is that board without its marks.
pub spec fn Hint.is_true_of(self, board: Board, start: Board) -> Bool {
  match self {
    // Either book would do for any one page, so it's a mistake only beside another page's.
    :wrong_book(row) => row < board.height()
      and board.books[row] is not none
      and any other in 0..board.height() { are_at_odds(board, start, row, other) }
    :wrong_letter(spot) => board.contains(spot)
      and board.cell(spot) is :written(letter)
      and every answer: Board {
        if answers(answer, start) { not shows(answer, :write(spot, letter)) }
      }
    :top_page(book) => if board.books.all(filed => filed is none) {
      can_have_on_top(board, :red) and can_have_on_top(board, :blue)
    } else {
      can_be_finished(board) and is_forced(board, :file(0, book))
    }
    :step(deduction) => can_be_finished(board)
      and is_forced(board, deduction.move())
      and deduction.has_grounds_in(board)
  }
}

spec fn can_have_on_top(board: Board, book: Book) -> Bool {
  any answer: Board { answers(answer, board) and shows(answer, :file(0, book)) }
}

// Whether two pages have been filed in a way that no answer has them.
spec fn are_at_odds(board: Board, start: Board, row: Size, other: Size) -> Bool {
  require row < board.height(), other < board.height()

  board.books[row] is some(book)
    and board.books[other] is some(others_book)
    and every answer: Board {
      if answers(answer, start) {
        not (shows(answer, :file(row, book)) and shows(answer, :file(other, others_book)))
      }
    }
}

// The marks on a board that an answer doesn't have, from the top down.
fn differences(board: Board, answer: Board) -> List<Hint> {
  require board.height() == answer.height(), board.width() == answer.width()
  claim result.is_empty()
    == every row in 0..board.height() { agrees_on(board, answer, row, board.width()) }
  claim every hint in result {
    match hint {
      :wrong_book(row) => row < board.height() and is_misfiled(board, answer, row)
      :wrong_letter(spot) => board.contains(spot)
        and board.cell(spot) != :smudged
        and board.cell(spot) != answer.cell(spot)
      else => false
    }
  }

  var found = List<Hint>()
  for row in 0..board.height() {
    spec was_empty = found.is_empty()
    if is_misfiled(board, answer, row) { found.push(:wrong_book(row)) }
    for column in 0..board.width() {
      invariant found.is_empty() == (was_empty and agrees_on(board, answer, row, column))

      spot = Spot { row, column }
      if board.cell(spot) != :smudged and board.cell(spot) != answer.cell(spot) {
        found.push(:wrong_letter(spot))
      }
    }
  }

  found
}

// Whether an answer has a row's book, and its letters in the first `width` columns.
spec fn agrees_on(board: Board, answer: Board, row: Size, width: Size) -> Bool {
  require row < board.height(),
    row < answer.height(),
    width <= board.width(),
    width <= answer.width()

  not is_misfiled(board, answer, row) and every column in 0..width {
    cell = board.columns[column].cells[row]
    cell == :smudged or cell == answer.columns[column].cells[row]
  }
}

fn is_misfiled(board: Board, answer: Board, row: Size) -> Bool {
  require row < board.height(), row < answer.height()

  board.books[row] is not none and board.books[row] != answer.books[row]
}

fn misfiled_count(board: Board, answer: Board) -> Int {
  require board.height() == answer.height()
  claim result >= 0
  claim (result == 0) == every row in 0..board.height() { not is_misfiled(board, answer, row) }

  var count = 0
  for row in 0..board.height() {
    if is_misfiled(board, answer, row) { count += 1 }
  }

  count
}

// Of the puzzle's two answers, the one that the player is closer to. They have the same letters, so
// only the books count. In a tie, the highest page that's been filed is taken to be right.
fn nearer_answer(puzzle: Puzzle, board: Board) -> read Board {
  require board.height() == puzzle.start.height()
  claim result == puzzle.red_on_top or result == puzzle.blue_on_top

  // It has some page in another book only if both answers do.
  claim misfiled_count(board, result)
    == min(misfiled_count(board, puzzle.red_on_top), misfiled_count(board, puzzle.blue_on_top))

  red_count = misfiled_count(board, puzzle.red_on_top)
  blue_count = misfiled_count(board, puzzle.blue_on_top)
  highest = board.books.find_where(book => book is not none)
  leans_blue = highest is some(row) and board.books[row] == puzzle.blue_on_top.books[row]
  if blue_count < red_count or (blue_count == red_count and leans_blue) {
    puzzle.blue_on_top
  } else {
    puzzle.red_on_top
  }
}

pub fn mistakes(puzzle: Puzzle, board: Board) -> List<Hint> {
  require board.is_same_puzzle_as(puzzle.start)

  // A player who's on the way to either answer is never told that they've gone wrong.
  claim if keeps_marks(puzzle.red_on_top, board) or keeps_marks(puzzle.blue_on_top, board) {
    result.is_empty()
  }

  // Any other player is told, and only of marks that really are wrong.
  claim result.is_empty() == can_be_finished(board)
  claim every mistake in result {
    mistake.is_mistake() and mistake.is_true_of(board, puzzle.start)
  }

  answer = nearer_answer(puzzle, board)
  proof has_no_third_answer(puzzle, board)
  prove every row in 0..board.height() {
    if is_misfiled(board, answer, row) { Hint.wrong_book(row).is_true_of(board, puzzle.start) }
  } by {
    is_at_odds_with_some_page(puzzle, board, row)
  }

  differences(board, answer)
}

// Since neither answer has every page where it's filed, one that the first has wrong is at odds
// with one that the second has wrong.
proof fn is_at_odds_with_some_page(puzzle: Puzzle, board: Board, row: Size) {
  require board.is_same_puzzle_as(puzzle.start), row < board.height(), board.books[row] is not none
  require misfiled_count(board, puzzle.red_on_top) > 0,
    misfiled_count(board, puzzle.blue_on_top) > 0
  claim any other in 0..board.height() { are_at_odds(board, puzzle.start, row, other) }

  agreeing = if is_misfiled(board, puzzle.red_on_top, row) {
    puzzle.blue_on_top
  } else {
    puzzle.red_on_top
  }

  prove every other in 0..board.height() {
    if is_misfiled(board, agreeing, other) { are_at_odds(board, puzzle.start, row, other) }
  }
}

// Whether this rules out a book by letters that are all in plain sight.
fn is_obvious(board: Board, deduction: Deduction) -> Bool {
  :out_of_order(row, book) = deduction else return false
  var tried = copy board
  tried.play(:file(row, book))
  not clashes(tried).is_empty()
}

fn easiest_deduction(board: Board) -> Deduction? {
  claim if result is some(deduction) { is_forced(board, deduction.move()) }
  claim if result is some(deduction) { deduction.has_grounds_in(board) }

  next = try next_deduction(board)
  if next is not :out_of_order(_, _) { return next }
  deductions(board).first_where(it => is_obvious(board, it)) else next
}

fn book_for_top_page(puzzle: Puzzle, board: Board) -> Book {
  require board.is_same_puzzle_as(puzzle.start), board.books[0] is none
  proved require can_be_finished(board)
  claim Hint.top_page(result).is_true_of(board, puzzle.start)

  proof has_no_third_answer(puzzle, board)
  prove answers(nearer_answer(puzzle, board), board)
  prove if board.books.all(filed => filed is none) {
    answers(puzzle.red_on_top, board) and answers(puzzle.blue_on_top, board)
  }

  // One filed page is enough to tell the two answers apart.
  prove every filed in board.books {
    if filed is not none {
      not (keeps_marks(puzzle.red_on_top, board) and keeps_marks(puzzle.blue_on_top, board))
    }
  }

  nearer_answer(puzzle, board).books[0] else panic("an answer has every page filed")
}

// Nothing can be deduced from a mistake, so one comes first. Next is the smudge that the player has
// picked, if its letter can be worked out. Returns none for a solved board.
pub fn hint_for(puzzle: Puzzle, board: Board, picked: Spot?) -> Hint? {
  require board.is_same_puzzle_as(puzzle.start)
  claim if result is some(hint) { hint.is_true_of(board, puzzle.start) }

  // A player who can't finish is always told of a mistake, and one who can never is.
  claim (result is some(hint) and hint.is_mistake()) == not can_be_finished(board)

  // A smudge is put off only if no deduction gives its letter yet.
  claim if result is some(hint) and picked is some(spot) and hint.puts_off(spot, board) {
    every other: Deduction {
      not (other.move().writes_in(spot) and other.has_grounds_in(board))
    }
  }

  // The hint's button never does nothing.
  claim if result is some(hint) { board.allows(hint.move()) } by {
    // Some answer has the letter there, so a copy of it must still be spare.
    if result is some(:step(deduction)) { forced_move_is_allowed(board, deduction.move()) }
  }

  if mistakes(puzzle, board).first() is some(mistake) { return mistake }
  if picked is some(spot)
      and board.contains(spot)
      and deduce_letter(board, spot) is some(deduction) {
    return :step(deduction)
  }

  if easiest_deduction(board) is some(deduction) { return :step(deduction) }
  if board.books[0] is not none { return none }
  :top_page(book_for_top_page(puzzle, board))
}
