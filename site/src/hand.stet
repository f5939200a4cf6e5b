// What the player has picked. A letter is written by picking a smudge and a tile, in either order.
// While Pencil is on, that notes the letter instead.
import ./game
import ./rules/board { Spot }
import ./rules/column { Letter }
import ./rules/tiles { Tile }
import ./rules/worksheet { Note }

type Pick = nothing | smudge(Spot) | tile(Tile)

var pick = Pick.nothing

pub var is_penciling = false

// The smudge whose notes a screen reader is told of.
pub var last_noted: Spot? = none

// A drag leaves the pick alone, so that a press with a shaky hand still works as a press.
pub var carried: Tile? = none

pub live spot: Spot? = if @pick is :smudge(picked) and not game.is_solved { picked } else { none }

pub live tile: Tile? = if @pick is :tile(picked) and can_hold(picked) { picked } else { none }

// A tile that's in hand can always be put down. A note needs no spare one.
tested claim if @tile is some(held) and not @is_penciling {
  game.board.columns[held.column].spare.has(letter_on(held))
}

// The column whose smudges could take the tile that's in hand.
pub live offered_column = @carried?.column else @tile?.column

pub fn letter_on(picked: Tile) -> Letter { picked.letter(game.board) }

pub fn is_spare(picked: Tile) -> Bool { game.tiles.row_using(picked) is none }

pub fn can_hold(picked: Tile) -> Bool { @is_penciling or is_spare(picked) }

// Whether a letter from this column could be written or noted in a smudge.
pub fn can_put(column: Size, target: Spot) -> Bool {
  column == target.column and (not @is_penciling or game.sheet.is_open(target))
}

pub fn toggle_pencil() { @is_penciling = not @is_penciling }

pub fn pick_smudge(picked: Spot) { @pick = :smudge(picked) }

// Picks a smudge that the player has gone to, and scrolls it clear of the tray that comes up.
pub fn go_to(smudge: Spot) {
  pick_smudge(smudge)
  id = "smudge-{smudge.row}-{smudge.column}"
  Window.focus(id)
  Window.scroll_into_view(id)
}

pub fn let_go() {
  @pick = :nothing
  @carried = none
}

pub fn start_afresh() {
  let_go()
  @is_penciling = false
  @last_noted = none
}

pub fn carry(lifted: Tile) { @carried = lifted }

// Ends a drag, over a smudge or over nothing.
pub fn drop_on(target: Spot?) {
  dropped = @carried.take() else return
  if target is some(spot) { put_down(dropped, spot) }
}

pub fn put(held: Tile, target: Spot) {
  letter = letter_on(held)
  if @is_penciling {
    note(letter, target)
  } else {
    game.play(:write(target, letter), pressed: held)
  }
}

pub fn note(letter: Letter, target: Spot) {
  game.take_step(:toggle_note(Note { spot: target, letter }))
  @last_noted = target
}

pub fn rub_out(target: Spot) {
  if game.sheet.is_open(target) { @last_noted = target }
  game.rub_out(target)
}

// A note leaves a picked smudge alone, since the latest hint may have been chosen for it.
fn put_down(held: Tile, target: Spot) {
  put(held, target)
  if not @is_penciling or @spot is none { let_go() }
}

pub fn press_smudge(pressed: Spot) {
  if @tile is some(held) and can_put(held.column, pressed) {
    put_down(held, pressed)
  } else if @spot != pressed {
    go_to(pressed)
  } else if @is_penciling or game.board.cell(pressed) == :smudged {
    let_go()
  } else {
    game.play(:erase(pressed))
  }
}

pub fn press_tile(pressed: Tile) {
  if not can_hold(pressed) {
    game.take_back(pressed)
  } else if @spot is some(picked) and can_put(pressed.column, picked) {
    put(pressed, picked)
  } else {
    @pick = if @tile == pressed { :nothing } else { :tile(pressed) }
  }
}
