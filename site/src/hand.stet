// What the player has picked. A letter is written by picking a smudge and a tile, in either order.
import ./game
import ./rules/board { Spot }
import ./rules/column { Letter }

// A tile is one place in a column's list of letters.
pub data Tile { column: Size, place: Size }

type Pick = nothing | smudge(Spot) | tile(Tile)

var pick = Pick.nothing

// A drag leaves the pick alone, so that a press with a shaky hand still works as a press.
pub var carried: Tile? = none

pub live spot: Spot? = if @pick is :smudge(picked) and not game.is_solved { picked } else { none }

pub live tile: Tile? = if @pick is :tile(picked) and row_using(picked) is none {
  picked
} else {
  none
}

// A tile that's in hand can always be put down.
tested claim if @tile is some(held) { game.board.columns[held.column].spare.has(letter_on(held)) }

// The column whose smudges could take the tile that's in hand.
pub live offered_column = @carried?.column else @tile?.column

pub fn letter_on(picked: Tile) -> Letter { game.board.columns[picked.column].listed[picked.place] }

// The row in which a tile is written, or none if it's spare.
pub fn row_using(picked: Tile) -> Size? {
  game.board.columns[picked.column].row_using(picked.place)
}

pub fn pick_smudge(picked: Spot) { @pick = :smudge(picked) }

// Picks a smudge that the player has gone to, and scrolls it clear of the tray that comes up.
pub fn go_to(smudge: Spot) {
  pick_smudge(smudge)
  id = "smudge-{smudge.row}-{smudge.column}"
  Window.focus(id)
  Window.scroll_into_view(id)
}

pub fn let_go() {
  @pick = :nothing
  @carried = none
}

pub fn carry(lifted: Tile) { @carried = lifted }

// Ends a drag, over a smudge or over nothing.
pub fn drop_on(target: Spot?) {
  dropped = @carried.take() else return
  if target is some(spot) { write_and_let_go(spot, dropped) }
}

fn write_and_let_go(target: Spot, held: Tile) {
  game.play(:write(target, letter_on(held)))
  let_go()
}

pub fn press_smudge(pressed: Spot) {
  if @tile is some(held) and held.column == pressed.column {
    write_and_let_go(pressed, held)
  } else if @spot != pressed {
    go_to(pressed)
  } else if game.board.cell(pressed) == :smudged {
    let_go()
  } else {
    game.play(:erase(pressed))
  }
}

pub fn press_tile(pressed: Tile) {
  if row_using(pressed) is some(row) {
    game.play(:erase(Spot { row, column: pressed.column }))
  } else if @spot is some(picked) and picked.column == pressed.column {
    game.play(:write(picked, letter_on(pressed)))
  } else {
    @pick = if @tile == pressed { :nothing } else { :tile(pressed) }
  }
}
