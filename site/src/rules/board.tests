import ./helpers { board_of, write }

test "a column lists its smudged letters in alphabetical order" {
  board = board_of("BoT BaT BeT BIT")
  expect board.columns[1].listed == ['A', 'E', 'O']
  expect board.heading(0) == "B?T".bytes
  expect board.heading(3) == "BIT".bytes
}

test "headings have to be letters, and of one length" {
  expect Board.parse([]) is none
  expect Board.parse(["BAT", "BATH"]) is none
  expect Board.parse(["B4T"]) is none
}

test "a letter can be written only as often as its own column lists it" {
  var board = board_of("BaT BaD BoG cOG")
  expect board.play(write(0, 1, 'A')) and board.play(write(1, 1, 'A'))
  expect not board.play(write(2, 1, 'A'))
  expect not board.play(write(2, 1, 'C'))
  expect board.columns[1].spare == ['O']
}

test "writing over a letter, or erasing it, makes it spare again" {
  var board = board_of("BaT BoG")
  board.play(write(0, 1, 'A'))
  board.play(write(0, 1, 'O'))
  expect board.columns[1].spare == ['A']
  board.play(:erase(Spot { row: 0, column: 1 }))
  expect board.columns[1].spare.sorted() == ['A', 'O']
}

test "a printed letter stays, and a move off the board is refused" {
  var board = board_of("BaT BOG")
  expect not board.play(write(1, 1, 'A'))
  expect not board.play(:erase(Spot { row: 1, column: 1 }))
  expect not board.play(write(2, 1, 'A')) and not board.play(write(0, 3, 'A'))
  expect not board.play(:file(2, :red))
}

test "each book has to be in order, though the pile needn't be" {
  expect board_of("COG BAT DOG BOG", books: "RBRB").is_solved()
  expect board_of("COG BAT DOG BOG", books: "BRBR").is_solved()
  expect not board_of("COG BAT DOG BOG", books: "RBBB").is_solved()
  expect not board_of("COG BAT DOG BOG", books: "RBR.").is_solved()
}

test "a book can't have the same heading twice" {
  expect not board_of("BAT BAT", books: "RR").is_solved()
  expect board_of("BAT BAT", books: "RB").is_solved()
}

test "every smudge has to be filled in, and in the right order" {
  var board = board_of("BaT BoG", books: "RR")
  board.play(write(1, 1, 'O'))
  expect not board.is_solved()
  board.play(write(0, 1, 'A'))
  expect board.is_solved()

  var backward = board_of("BaT BoG", books: "RR")
  backward.play(write(0, 1, 'O'))
  backward.play(write(1, 1, 'A'))
  expect not backward.is_solved()
}
