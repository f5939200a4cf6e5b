import ../rules/helpers { board_of }

// Supposed letters are small, the smudge in question is a question mark, and any other is a dot.
fn spelled(lineup: Lineup) -> Text {
  words = lineup.lines.map(
    it => it.glyphs
      .map(glyph => match glyph {
        :known(letter) => "{Char(letter)}"
        :between(first, last) if first != last => "({Char(first)}-{Char(last)})".lower_ascii()
        :at_least(letter) | :at_most(letter) | :between(letter, _) => "{Char(letter.lower_ascii())}"
        :unknown => "."
        :asked => "?"
      })
      .join("")
  )
  words.join(" ")
}

const second_letter = Spot { row: 1, column: 1 }

test "a squeeze shows both neighbors, and where they first differ" {
  lineup = squeeze_lineup(board_of("BEd BiN BOG CaT CuP", books: "RRR.."), second_letter, :red)
  expect spelled(lineup) == "BE. B?N BOG" and lineup.position == 1
}

test "the neighbors may part before the smudge that they squeeze" {
  lineup = squeeze_lineup(board_of("BED BiN FOG CaT", books: "RRR."), second_letter, :red)
  expect spelled(lineup) == "BED B?N FOG" and lineup.position == 0
}

test "smudges that matter are spelled so as to leave the most room" {
  lineup = squeeze_lineup(board_of("CED cuP bAT BaG", books: "RR.."), second_letter, :red)
  expect spelled(lineup) == "CED c?P" and lineup.position == 1

  tied = squeeze_lineup(board_of("BEt BiD CeL COw", books: "RR.."), second_letter, :red)
  expect spelled(tied) == "BEt B?D"
}

test "a page that's pressed from both sides shows the smudge at which a tie is lost" {
  one_tie = squeeze_lineup(board_of("BET Bin BOG CeT CuG", books: "RRR.."), second_letter, :red)
  expect spelled(one_tie) == "BET B?n BOG"

  two_ties = squeeze_lineup(board_of("BET Bin BOA CeT Cog", books: "RRR.."), second_letter, :red)
  expect spelled(two_ties) == "BET B?(g-n) BOA"
}

test "a tie that narrows the room is shown, even if its letter isn't spare" {
  lineup = squeeze_lineup(board_of("BEt BiD CaL", books: "RR."), second_letter, :red)
  expect spelled(lineup) == "BEt B?D"
}

test "a misfit is shown with the page that keeps it out, in the pile's order" {
  lineup = misfit_lineup(board_of("DoG DAt DuB", books: ".R."), 0, :red)
  expect spelled(lineup) == "DoG DA." and lineup.position == 1
  expect misfit_lineup(board_of("BAT BAT", books: "R."), 1, :red).position is none
}

test "the rulings cover the alphabet, and break ties by the later letters" {
  all = rulings(board_of("BEN BiN BOT CaT", books: "RRR."), second_letter, :red)
  expect all.size == 26
  expect all.filter(it => it.fit == :fits).map(it => it.letter) == "FGHIJKLMNO".bytes
  expect all.filter(it => it.is_spare).map(it => it.letter) == "AI".bytes
}
