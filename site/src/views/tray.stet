// On a short phone, a large puzzle's tiles are out of sight. This brings up the ones that could go
// in the smudge that's picked, or be noted there.
import ../game
import ../hand
import ../rules/tiles { Tile }

const most_rows_that_fit = 8

pub view Tray() {
  spot = hand.spot else return

  if game.board.height() <= most_rows_that_fit or game.board.cell(spot) != :smudged { return }

  column = game.board.columns[spot.column]

  <div
    class="tray"
    role="group"
    aria-label={if hand.is_penciling { "Letters to note" } else { "Spare letters" }}
  >
    if hand.is_penciling {
      for letter in Set.of(column.listed).keys() {
        <button
          class="plain penciled"
          aria-pressed={game.sheet.notes_at(spot).has(letter)}
          on.click={hand.note(letter, spot)}
        >
          {Char(letter)}
        </button>
      }
    } else {
      for place, letter in column.listed key place {
        tile = Tile { column: spot.column, place }
        if not hand.is_spare(tile) { continue }
        <button class="plain" on.click={hand.put(tile, spot)}>{Char(letter)}</button>
      }
    }
  </div>
}
