// Where the arrow keys go. They stop only at cells that can be written in.
import ./board { Board, Spot }

pub type Direction = up | down | left | right

fn smudges_in(board: Board, row: Int) -> List<Spot> {
  if not (0 <= row < board.height()) { return [] }
  spots = List.filled_by(board.width(), column => Spot { row, column })
  spots.filter(spot => board.cell(spot) is not :printed(_))
}

pub fn first_smudge(board: Board) -> Spot? { smudges_in(board, 0).first() }

// Returns none at the edge of the board.
pub fn next_smudge(board: Board, from: Spot, direction: Direction) -> Spot? {
  match direction {
    :left => smudges_in(board, from.row).last_where(spot => spot.column < from.column)
    :right => smudges_in(board, from.row).first_where(spot => spot.column > from.column)
    :up => nearest(smudges_in(board, from.row - 1), from.column)
    :down => nearest(smudges_in(board, from.row + 1), from.column)
  }
}

fn nearest(spots: [Spot], column: Int) -> Spot? {
  spots.min_by(spot => (spot.column - column).abs())
}
