// The letters that are listed below each column.
import ../game
import ../hand { Tile }

pub view Racks() {
  <div class="racks">
    for column in 0..game.board.width() {
      <div class="rack" class.inviting={hand.spot?.column == column}>
        <span class="rack-number" aria-hidden="true">{column + 1}</span>
        for place in 0..game.board.columns[column].listed.size { <TileButton tile={Tile { column, place }}/> }
      </div>
    }
  </div>
}

view TileButton(tile: Tile) {
  live letter = Char(hand.letter_on(tile))
  live row = game.board.columns[tile.column].row_using(tile.place)
  live label = match @row {
    some(used_on) => "Take {@letter} back from page {used_on + 1}, letter {tile.column + 1}"
    none => "Spare {@letter} for column {tile.column + 1}"
  }

  <button
    class="plain tile"
    class.used={@row is not none}
    aria-label={@label}
    aria-pressed={hand.tile == tile}
    on.click={hand.press_tile(tile)}
  >
    {@letter}
  </button>
}
