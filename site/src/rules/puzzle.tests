test "reasoning finishes a puzzle from its top row, whichever book that's in" {
  puzzle = Puzzle.parse("DoG BaT BED FIG BIN") else panic("not solved")
  expect puzzle.red_on_top.rows_of(:red) == [0, 3]
  expect puzzle.blue_on_top.rows_of(:red) == [1, 2, 4]
}

test "a grid that has two answers, or none, isn't a puzzle" {
  expect Puzzle.parse("DaG BoT") is none
  expect Puzzle.parse("BAT DOG") is none
  expect Puzzle.parse("DOG COG BOG") is none
}
