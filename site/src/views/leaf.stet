// One page of the pile, which is one row of the grid.
import ../game
import ../rules/board { Spot }
import ./smudge { Smudge }

pub view Leaf(row: Size) {
  <li class="leaf" style.--row={row}>
    <span class="folio">{row + 1}</span>
    <span class="letters">
      for column in 0..game.board.width() { <GridCell spot={Spot { row, column }}/> }
    </span>
  </li>
}

view GridCell(spot: Spot) {
  match game.board.cell(spot) {
    :printed(letter) => <span class="cell">{Char(letter)}</span>
    else => <span class="cell"><Smudge seed={spot.row * 7 + spot.column + 100 * game.id.number}/></span>
  }
}
