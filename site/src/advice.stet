// The hint that's showing. It gives a clue first, and the answer only when that's asked for too.
import ./game
import ./hand
import ./hints/wording { Advice, advise }

// `revision` says which board the hint was for, so that any change to the board puts it away.
data Asked { advice: Advice, revision: Int, is_revealed: Bool = false, is_open: Bool = true }

var asked: Asked? = none

live current = if @asked is some(it) and it.is_open and it.revision == game.revision {
  @asked
} else {
  none
}

pub live hint = @current?.advice.hint
pub live is_revealed = @current?.is_revealed == true
pub live explanation = @current?.advice.explanation

// Gives a clue. If one is showing it goes on to the answer, unless the player has since picked
// another smudge that there's a hint for.
pub fn ask() {
  advice = advise(game.puzzle, game.board, hand.spot) else return
  fresh = copy advice.hint
  is_for_pick = fresh.move() is :write(target, _) and target == hand.spot
  if @hint is some(showing) and (showing == fresh or not is_for_pick) {
    tell_more()
    return
  }

  // Looking at the same hint again is free.
  if @asked?.advice.hint != fresh or @asked?.revision != game.revision { game.count_hint() }
  @asked = Asked { advice, revision: game.revision }
  if fresh.move() is :write(spot, _) { hand.pick_smudge(spot) } else { hand.let_go() }
}

pub fn tell_more() {
  if edit @asked is some(it) { it.is_revealed = true }
}

pub fn accept() {
  if @hint is some(showing) { game.play(showing.move()) }
}

pub fn dismiss() {
  if edit @asked is some(it) { it.is_open = false }
}

// Whether the hint is about other pages, so that this one should fade.
pub fn looks_past(row: Size) -> Bool {
  showing = @hint else return false
  row != showing.move().row() and not (@explanation?.lineup is some(lineup) and lineup.has_row(row))
}

// Whether this cell is where the hint's two headings first differ.
pub fn points_at(row: Size, column: Size) -> Bool {
  @explanation?.lineup is some(lineup) and lineup.position == column and lineup.has_row(row)
}
