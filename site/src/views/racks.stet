// The letters that are listed below each column.
import ../game

pub view Racks() {
  <div class="racks">
    for at, column in game.board.columns key at {
      <div class="rack" role="group" aria-label="Letters for column {at + 1}">
        <span class="rack-number" aria-hidden="true">{at + 1}</span>
        for place, letter in column.listed key place { <span class="tile">{Char(letter)}</span> }
      </div>
    }
  </div>
}
