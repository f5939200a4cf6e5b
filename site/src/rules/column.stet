// One column of the grid, with the letters that are listed below it.

pub type Letter = u8 where 'A' <= it <= 'Z'

pub type Cell = printed(Letter) | smudged | written(Letter)

pub fn Cell.letter(self) -> Letter? {
  match self {
    :printed(letter) | :written(letter) => letter
    :smudged => none
  }
}

// `listed` never changes, and `spare` is what's left of it.
pub type Column {
  pub readonly cells: List<Cell>,
  pub readonly listed: List<Letter>,
  pub readonly spare: List<Letter>,
}
  // Each listed letter is either written in the column or spare, so none is lost or made up.
  claim every letter: Letter {
    @cells.count_of(:written(letter)) + @spare.count_of(letter) == @listed.count_of(letter)
  }
  // There's a spare letter for each open smudge, and no more.
  claim @spare.size == @cells.count_of(:smudged)

// Makes a column from each row's letter, and whether that letter is smudged.
pub fn Column.new(letters: [(Letter, Bool)]) -> Column {
  claim result.cells.size == letters.size
  claim every row, (letter, is_smudged) in letters {
    result.cells[row] == if is_smudged { :smudged } else { :printed(letter) }
  }

  claim every letter: Letter {
    result.listed.count_of(letter) == letters.count_of((letter, true))
  }

  var cells = List<Cell>(), listed = List<Letter>()
  for (letter, is_smudged) in letters {
    cells.push(if is_smudged { :smudged } else { :printed(letter) })
    if is_smudged { listed.push(letter) }
  }

  // In the rows' order, the list would give the answer away.
  listed.sort()
  Column { cells, listed, spare: listed }
}

// Writes a spare letter in a smudge. Whatever was written there becomes spare again.
pub fn Column.write(edit self, row: Size, letter: Letter) -> Bool {
  require row < @cells.size
  claim result == (old @spare.has(letter) and old @cells[row] is not :printed(_))
  claim if result { @cells == (old @cells).with_item_at(row, :written(letter)) }
  claim if not result { identical(self, old self) }
  claim @listed == old @listed

  if @cells[row] is :printed(_) { return false }
  at = @spare.find(letter) else return false
  @spare.remove(at)
  if @cells[row] is :written(earlier) { @spare.push(earlier) }
  @cells[row] = :written(letter)
  true
}

// Makes a written letter spare again.
pub fn Column.erase(edit self, row: Size) -> Bool {
  require row < @cells.size
  claim result == (old @cells[row] is :written(_))
  claim if result { @cells == (old @cells).with_item_at(row, :smudged) }
  claim if not result { identical(self, old self) }
  claim @listed == old @listed

  :written(letter) = @cells[row] else return false
  @spare.push(letter)
  @cells[row] = :smudged
  true
}

// Whether every smudge is filled in, and the column uses exactly its listed letters.
pub fn Column.is_restored(self) -> Bool {
  claim result
    == (not @cells.has(:smudged) and every letter: Letter {
      @cells.count_of(:written(letter)) == @listed.count_of(letter)
    })

  @spare.is_empty() and not @cells.has(:smudged)
}
