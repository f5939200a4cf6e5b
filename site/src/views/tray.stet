// On a short phone, a large puzzle's tiles are out of sight. This brings up the ones that could go
// in the smudge that's picked.
import ../game
import ../hand

const most_rows_that_fit = 8

pub view Tray() {
  spot = hand.spot else return

  if game.board.height() <= most_rows_that_fit or game.board.cell(spot) != :smudged { return }

  <div class="tray" role="group" aria-label="Spare letters">
    for at, letter in game.board.columns[spot.column].spare.sorted() key at {
      <button class="plain" on.click={game.play(:write(spot, letter))}>{Char(letter)}</button>
    }
  </div>
}
