// Which tile stands for which smudge. A board can't say that where a column lists a letter twice.
import ./board { Board, Move, Spot }
import ./column { Cell, Letter }

part proofs/tiles

// A tile is one place in a column's list of letters.
pub data Tile { column: Size, place: Size }

pub fn Tile.is_below(self, board: Board) -> Bool {
  @column < board.columns.size and @place < board.columns[@column].listed.size
}

pub fn Tile.letter(self, board: Board) -> Letter {
  require @is_below(board)

  board.columns[@column].listed[@place]
}

// Whether this tile's letter is written in that row of its column.
pub fn Tile.matches(self, row: Size, board: Board) -> Bool {
  @is_below(board)
    and row < board.height()
    and board.columns[@column].cells[row] == :written(@letter(board))
}

// Whether a move puts this tile's letter in its column.
pub spec fn Tile.writes(self, move: Move, board: Board) -> Bool {
  @is_below(board) and move == :write(Spot { row: move.row(), column: @column }, @letter(board))
}

// `rows` has the tiles that are used.
pub type Tiles { rows: Map<Tile, Size> }
  // No two tiles stand for one smudge.
  claim every first, row in @rows {
    every second, other in @rows {
      first == second or first.column != second.column or row != other
    }
  }

pub fn Tiles.new(board: Board) -> Tiles {
  claim result.is_true_of(board)
  claim never panics

  var tiles = Tiles { rows: Map() }
  tiles.follow(board)
  tiles
}

// The row whose smudge a tile stands for, or none if it's spare.
pub fn Tiles.row_using(self, tile: Tile) -> Size? { @rows.get(tile) }

fn Tiles.has_one_for(self, spot: Spot) -> Bool {
  @rows.any((tile, row) => tile.column == spot.column and row == spot.row)
}

// Whether each used tile's letter is in its smudge, and each written letter has a tile. This reads
// the board for itself, so that a slip in the code's reading can't hide in both.
pub spec fn Tiles.is_true_of(self, board: Board) -> Bool {
  (every tile, row in @rows {
    board.columns.get(tile.column) is some(column)
      and column.listed.get(tile.place) is some(letter)
      and column.cells.get(row) == :written(letter)
  })
    and every spot: Spot {
      if board.contains(spot) and board.cell(spot) is :written(_) {
        any tile, row in @rows { tile.column == spot.column and row == spot.row }
      }
    }
}

// Whether a tile is used, or else its letter is written nowhere without one.
spec fn Tiles.is_settled(self, tile: Tile, board: Board) -> Bool {
  @rows.has(tile) or every row: Size {
    if tile.matches(row, board) { @has_one_for(Spot { row, column: tile.column }) }
  }
}

// Whether each tile that was used earlier is still in its smudge, if its letter is.
pub spec fn Tiles.has_kept_places(self, earlier: Tiles, board: Board) -> Bool {
  every tile, row in earlier.rows {
    if tile.matches(row, board) { @rows.get(tile) == row }
  }
}

// Whether this row has a tile's letter, and no tile that was put there for it.
spec fn Tiles.has_room_for(self, tile: Tile, row: Size, board: Board) -> Bool {
  tile.matches(row, board) and every other, home in @rows {
    not (other.column == tile.column and home == row and other.matches(row, board))
  }
}

// Whether a tile that was spare has been used for a new letter, if there's one that it matches.
pub spec fn Tiles.has_preferred(self, tile: Tile, earlier: Tiles, board: Board) -> Bool {
  earlier.rows.has(tile) or every row: Size {
    if earlier.has_room_for(tile, row, board) {
      @rows.get(tile) is some(home) and earlier.has_room_for(tile, home, board)
    }
  }
}

// Frees the tiles whose letters have gone, and finds one for each letter that has come. `pressed`
// is tried before its twins.
pub fn Tiles.follow(edit self, board: Board, pressed: Tile? = none) {
  claim @is_true_of(board) and @has_kept_places(old self, board)
  claim if pressed is some(tile) { @has_preferred(tile, old self, board) }
  claim never panics

  @rows.retain((tile, row) => tile.matches(row, board))
  if pressed is some(tile) { @settle(tile, board) }

  // No tile moves from here on, so this lasts.
  prove if pressed is some(tile) { @has_preferred(tile, old self, board) }
  spec first = self
  for column in 0..board.width() {
    invariant @is_extension_of(first, board)

    for place in 0..board.columns[column].listed.size {
      invariant every done: Tile {
        (done.column, done.place) >= (column, place) or @is_settled(done, board)
      }

      @settle(Tile { column, place }, board)
    }
  }

  proof tiles_go_round(self, board)
}

// Whether these have the earlier tiles where they were, and all match their smudges.
spec fn Tiles.is_extension_of(self, earlier: Tiles, board: Board) -> Bool {
  (every tile, row in earlier.rows { @rows.get(tile) == row })
    and every tile, row in @rows { tile.matches(row, board) }
}

// Puts a spare tile in a smudge that has its letter and no tile, if there is one.
fn Tiles.settle(edit self, tile: Tile, board: Board) {
  if @rows.has(tile) { return }
  for row in 0..board.height() {
    if tile.matches(row, board) and not @has_one_for(Spot { row, column: tile.column }) {
      @rows[tile] = row
      return
    }
  }
}
