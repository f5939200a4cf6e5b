import /site/src/rules/puzzle { Puzzle }

test "even a short search gives a puzzle of the right size, with smudges" {
  headings = search(:hamlet, each(1..=3), 200)
  puzzle = Puzzle.parse(headings.join(" ")) else panic("reasoning can't finish it")
  expect puzzle.start.height() == 6 and puzzle.start.width() == 4
  expect puzzle.start.columns.any(column => not column.listed.is_empty())
}
