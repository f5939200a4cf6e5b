// Why each written letter finds a tile, and finds the one that was pressed.
part of tiles

// No letter is written more often than it's listed, so there's a tile for each.
proof fn tiles_go_round(tiles: Tiles, board: Board) {
  require every tile, row in tiles.rows { tile.matches(row, board) }
  require every tile: Tile { tiles.is_settled(tile, board) }
  claim every spot: Spot {
    if board.contains(spot) and board.cell(spot) is :written(_) { tiles.has_one_for(spot) }
  } by {
    if board.contains(spot)
        and board.cell(spot) is :written(letter)
        and not tiles.has_one_for(spot) {
      column = board.columns[spot.column]
      others = column.cells.with_item_at(spot.row, :smudged)
      copies_need_smudges(tiles, spot.column, column.listed, others, letter)
    }
  }
}

// If each listed copy of a letter is used, it's written at least that often.
proof fn copies_need_smudges(
  tiles: Tiles,
  column: Size,
  listed: [Letter],
  cells: [Cell],
  letter: Letter,
) {
  require every place, it in listed {
    if it == letter {
      tiles.rows.get(Tile { column, place }) is some(row)
        and row < cells.size
        and cells[row] == :written(letter)
    }
  }

  claim listed.count_of(letter) <= cells.count_of(:written(letter))

  if listed.is_empty() { return }
  place = listed.size - 1
  if listed[place] == letter and tiles.rows.get(Tile { column, place }) is some(row) {
    copies_need_smudges(tiles, column, listed[..place], cells.with_item_at(row, :smudged), letter)
  } else {
    copies_need_smudges(tiles, column, listed[..place], cells, letter)
  }
}

// Where just one smudge has changed, its letter takes the tile that was pressed.
pub proof fn pressed_tile_is_used(
  earlier: Tiles,
  was: Board,
  tiles: Tiles,
  board: Board,
  tile: Tile,
  move: Move,
) {
  require earlier.is_true_of(was), earlier.row_using(tile) is none, tile.writes(move, was)
  require was.allows(move), not was.follows(was, move)
  require board.is_same_puzzle_as(was), board.follows(was, move)
  require tiles.has_preferred(tile, earlier, board)
  claim tiles.row_using(tile) == move.row()

  // No other row has room for it, since their letters had tiles before.
  prove earlier.has_room_for(tile, move.row(), board)
}
