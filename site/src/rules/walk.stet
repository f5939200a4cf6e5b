// Where the arrow keys go. They stop only at cells that can be written in.
import ./board { Board, Spot }

pub type Direction = up | down | left | right

fn blanks_in(board: Board, row: Int) -> List<Spot> {
  if not (0 <= row < board.height()) { return [] }
  spots = List.filled_by(board.width(), column => Spot { row, column })
  spots.filter(spot => board.cell(spot) is not :printed(_))
}

pub fn first_blank(board: Board) -> Spot? { blanks_in(board, 0).first() }

// Returns none at the edge of the board.
pub fn next_blank(board: Board, from: Spot, direction: Direction) -> Spot? {
  match direction {
    :left => blanks_in(board, from.row).last_where(spot => spot.column < from.column)
    :right => blanks_in(board, from.row).first_where(spot => spot.column > from.column)
    :up => nearest(blanks_in(board, from.row - 1), from.column)
    :down => nearest(blanks_in(board, from.row + 1), from.column)
  }
}

fn nearest(spots: [Spot], column: Int) -> Spot? {
  spots.min_by(spot => (spot.column - column).abs())
}
