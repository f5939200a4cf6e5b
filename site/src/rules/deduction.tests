import ./helpers { board_of }

const second_letter = Spot { row: 1, column: 1 }

test "a heading that comes before one above it is in the other book" {
  expect deductions(board_of("DOG BAT", books: "R.")) == [:out_of_order(1, :red)]
  expect deductions(board_of("DOG BAT", books: ".R")) == [:out_of_order(0, :red)]
  expect deductions(board_of("BAT DOG", books: "R.")).is_empty()
}

test "a smudge doesn't save a heading if none of its column's letters would" {
  expect next_deduction(board_of("DOG bAT cOG", books: "R..")) == :out_of_order(1, :red)
  expect next_deduction(board_of("DOG bAT fOX", books: "R..")) is none
}

test "two neighbors squeeze a smudge to one letter" {
  board = board_of("BED BiN BOG CaT CuP", books: "RRR..")
  expect letters_that_fit(board, second_letter, :red) == ['I']
  expect next_deduction(board) == :squeezed(second_letter, :red, 'I')
}

test "a smudge isn't squeezed while two letters fit, or while its row has no book" {
  expect deduce_letter(board_of("BED BiN BOG CaT CeL", books: "RRR.."), second_letter) is none
  expect deduce_letter(board_of("BED BiN BOG CaT CuP", books: "R.R.."), second_letter) is none
}

test "a column that has one letter left gives it to every smudge" {
  expect deduce_letter(board_of("BaD CaT"), second_letter) == :last_letter(second_letter, 'A')
}

test "a row leaves a book where every spare letter is too early or too late" {
  expect deductions(board_of("BED BaN BIG CuP", books: "R.R.")) == [:no_room(second_letter, :red)]
}
