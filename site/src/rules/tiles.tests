import ./helpers { board_of, write }

fn rows_used(tiles: Tiles) -> List<Size?> {
  List.filled_by(3, place => tiles.row_using(Tile { column: 1, place }))
}

test "each copy of a listed letter knows where it's written, and stays there" {
  var board = board_of("BaT BoG BaD")
  board.play(write(2, 1, 'A'))
  var tiles = Tiles(board)
  expect rows_used(tiles) == [2, none, none]
  board.play(write(1, 1, 'A'))
  tiles.follow(board)
  expect rows_used(tiles) == [2, 1, none]
  board.play(write(2, 1, 'O'))
  tiles.follow(board)
  expect rows_used(tiles) == [none, 1, 2]
}
