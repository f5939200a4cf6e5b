import random
import ../puzzles/catalog { PuzzleId, puzzles_of }
import ./helpers { board_of, marks_on, write }
import ./level { Level }

// The red book has pages 1, 4 and 5, if it has the top one.
const line = "WIlI lENi LEno WivE wuLE LeNu"

fn hint_on(board: Board, picked: Spot? = none) -> Hint? {
  hint_for(Puzzle.parse(line) else panic("not a puzzle"), board, picked)
}

test "the first hint is to choose a book for the top page" {
  expect hint_on(board_of(line)) == :top_page(:red)
}

test "the top page is given the book that suits the pages already filed" {
  expect hint_on(board_of(line, books: "....B.")) == :top_page(:blue)
  expect hint_on(board_of(line, books: "....R.")) == :top_page(:red)
}

test "a page that's plainly out of order comes before one that takes thought" {
  expect hint_on(board_of(line, books: "R.....")) == :step(:out_of_order(2, :red))
}

test "the odd page out is the mistake, even if it's the top one" {
  expect hint_on(board_of(line, books: "RRRB..")) == :wrong_book(0)
  expect hint_on(board_of(line, books: "BRBB..")) == :wrong_book(2)
}

test "of two pages that disagree, the lower is the mistake" {
  expect hint_on(board_of(line, books: each("RR....", "BB...."))) == :wrong_book(1)
}

test "a wrong letter is pointed out before anything is deduced from it" {
  var board = board_of(line, books: "R.....")
  board.play(write(3, 2, 'L'))
  expect hint_on(board) == :wrong_letter(Spot { row: 3, column: 2 })
}

test "the smudge that's picked comes first, if it can be worked out" {
  board = board_of(line, books: "RBBRRB")
  spot = Spot { row: 4, column: 0 }
  expect hint_on(board)?.move() != write(4, 0, 'W')
  expect hint_on(board, picked: spot)?.move() == write(4, 0, 'W')
}

// `is_right` makes a mark from the answer, since few random marks would be right.
data Scribble { row: u8, column: u8, choice: u8, is_right: Bool }

fn scribble_on(edit board: Board, answer: Board, scribble: Scribble) {
  spot = Spot { row: scribble.row % board.height(), column: scribble.column % board.width() }
  listed = board.columns[spot.column].listed
  if board.cell(spot) is :printed(_) {
    right = answer.books[spot.row] else panic("an answer has every page filed")
    board.play(:file(spot.row, if scribble.is_right { right } else { right.other() }))
  } else if scribble.is_right and answer.cell(spot) is :written(letter) {
    board.play(:write(spot, letter))
  } else {
    board.play(:write(spot, listed[scribble.choice % listed.size]))
  }
}

test "hints lead from any mess to the answer, whatever is picked" (
  id: PuzzleId,
  top: Book,
  scribbles: [Scribble],
  picks: [(u8, u8)],
) {
  set_time_limit(120s)
  puzzle = id.load()
  var board = copy puzzle.start
  answer = if top == :red { puzzle.red_on_top } else { puzzle.blue_on_top }
  for scribble in scribbles { scribble_on(edit board, answer, scribble) }

  // At worst each mark has to be rubbed out, and then made again.
  marks = board.height() + board.columns.sum(column => column.listed.size)
  for turn in 0..2 * marks {
    picked = picks.get(turn)
      .map(((row, column)) => Spot { row: row % board.height(), column: column % board.width() })
    hint = hint_for(puzzle, board, picked) else break
    expect board.play(hint.move())
  }

  expect board.is_solved()
}

test "every puzzle has a hint until it's solved, with its marks made in any order" {
  set_time_limit(120s)
  level = each(:hamlet, :village, :town, Level.city)
  var rng = random.new(Int(level))
  for id in puzzles_of(level) {
    puzzle = id.load()
    for answer in [puzzle.red_on_top, puzzle.blue_on_top] {
      var board = copy puzzle.start, marks = marks_on(answer)
      rng.shuffle(edit marks)
      for mark in marks {
        picked = Spot { row: rng.below(board.height()), column: rng.below(board.width()) }
        expect hint_for(puzzle, board, picked) is some(:top_page(_) | :step(_))
        board.play(mark)
      }

      expect hint_for(puzzle, board, none) is none
    }
  }
}
