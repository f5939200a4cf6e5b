import ./brute_force { count_answers }

test "every puzzle has its level's size, and a smudge in each row for the keys to reach" {
  level = each(:hamlet, :village, :town, Level.city)
  expect file_of(level).lines().size == puzzles_per_level
  for id in puzzles_of(level) {
    board = id.load().start
    expect board.height() == level.height and board.width() == level.width
    for row in 0..board.height() { expect board.heading(row).has('?') }
    for column in board.columns { expect 2 <= column.listed.size <= level.deepest_list }
  }
}

test "every puzzle's books are the same size, as the covers are once they've parted" {
  for id in puzzles_of(each(:hamlet, :village, :town, Level.city)) {
    expect 2 * id.load().red_on_top.rows_of(:red).size == id.level.height
  }
}

test "trying everything finds one answer to each puzzle, and it's the setter's" {
  set_time_limit(120s)
  level = each(:hamlet, :village, :town, Level.city)
  id = PuzzleId { level, number: each(1..=puzzles_per_level) }
  expect count_answers(id.line()) == 1
  answer = id.load().red_on_top
  for row, word in id.line().words().list() {
    expect answer.heading(row) == word.upper_ascii().bytes
  }
}

test "a puzzle's slug reads back" (id: PuzzleId) { expect PuzzleId.parse(id.slug()) == id }

test "a slug that names no puzzle is refused" {
  expect PuzzleId.parse(each("", "town", "town-0", "town-25", "moon-1", "town-x")) is none
}

expect first_puzzle.next().slug() == "hamlet-2"
expect PuzzleId { level: :hamlet, number: 24 }.next().slug() == "village-1"
expect PuzzleId { level: :city, number: 24 }.next() == first_puzzle
