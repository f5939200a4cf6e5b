import ./helpers { board_of, write }

test "two pages of one book clash at the letter where they first differ" {
  expect clashes(board_of("BOG FOX BAT", books: "RBR")) == [Clash { upper: 0, lower: 2, column: 1 }]
  expect clashes(board_of("BOG FOX BAT", books: "RB.")).is_empty()
  expect clashes(board_of("BOG FOX BAT")).is_empty()
}

test "the same heading twice is a clash" {
  expect clashes(board_of("BAT BAT", books: "BB")) == [Clash { upper: 0, lower: 1, column: none }]
}

test "a smudge hides a clash until it's filled in" {
  var board = board_of("BOG bAT", books: "RR")
  expect clashes(board).is_empty()
  board.play(write(1, 0, 'B'))
  expect clashes(board).size == 1
}

type Vowel = a | e | i

test "a full board that isn't solved always shows why" (rows: [(Vowel, Vowel, Bool)]) {
  if rows.is_empty() { return }
  headings = rows.map(row => "{row.0.name}{row.1.name}".upper_ascii()).join(" ")
  board = board_of(headings, books: rows.map(row => if row.2 { "R" } else { "B" }).join(""))
  expect clashes(board).is_empty() == board.is_solved()
}
