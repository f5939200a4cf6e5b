import ./helpers { board_of }

fn neighbor(row: Size, spelling: Str) -> Neighbor { Neighbor { row, spelling: spelling.bytes } }

test "a span has each smudge at its column's first and last spare letter" {
  span = span_of(board_of("BeD BaT BoG BUn"), 0)
  expect span.earliest == "BAD".bytes and span.latest == "BOD".bytes
}

test "a gap is between rows of the same book" {
  board = board_of("BAD FOX COG DIN ELM GUM", books: "RB.RRB")
  expect gap_for(board, 2, :red) == Gap { above: neighbor(0, "BAD"), below: neighbor(3, "DIN") }
  expect gap_for(board, 2, :blue) == Gap { above: neighbor(1, "FOX"), below: neighbor(5, "GUM") }
  expect gap_for(board, 0, :red).above is none
  expect gap_for(board, 5, :blue).below is none
}

test "a gap looks past a smudged neighbor that says less" {
  board = board_of("bAD DOG fOX GUM", books: "RRRR")
  expect gap_for(board, 3, :red).above == neighbor(1, "DOG")
}

test "a tie is broken by the later letters, and an equal heading doesn't fit" {
  board = board_of("BEN BiN BOT", books: "RRR")
  gap = gap_for(board, 1, :red)
  span = span_of(board, 1)
  expect gap.fit(span.with_letter(1, 'E')) == :too_early
  expect gap.fit(span.with_letter(1, 'F')) == :fits
  expect gap.fit(span.with_letter(1, 'O')) == :fits
  expect gap.fit(span.with_letter(1, 'P')) == :too_late
}

expect first_difference("BALD", "BAND") == 2
expect first_difference("BALD", "BALD") is none
