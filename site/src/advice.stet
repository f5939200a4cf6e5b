// The hint that's showing. It gives a clue first, and the answer only when that's asked for too.
import ./game
import ./hand
import ./layout
import ./rules/board { Spot }
import ./rules/hint { Hint, hint_for }

// How much of the game's latest hint is showing. Any change to the board puts that hint away.
type Stage = closed | clue | verdict

var stage = Stage.closed

// The smudge that the player asked about, if this hint has to come first.
pub var put_off: Spot? = none

live shown = if @stage == :closed { none } else { game.latest_hint }

pub live hint = @shown?.hint
pub live is_revealed = @stage == :verdict
pub live explanation = @shown?.explanation

// Gives a clue. If one is showing it goes on to the answer, unless the player has since picked
// another smudge that there's a hint for.
pub fn ask() {
  if @hint is some(showing) and not has_hint_for_pick(besides: showing) {
    @put_off = pick_put_off_by(showing) else @put_off
    tell_more()
    return
  }

  game.take_hint(hand.spot)
  fresh = game.latest_hint?.hint else return
  @stage = :clue
  @put_off = pick_put_off_by(fresh)
  layout.scroll_to_clue()
  if fresh.move() is :write(spot, _) { hand.pick_smudge(spot) } else { hand.let_go() }
}

fn pick_put_off_by(given: Hint) -> Spot? {
  picked = try hand.spot
  if given.puts_off(picked, game.board) { picked } else { none }
}

fn has_hint_for_pick(besides: Hint) -> Bool {
  fresh = hint_for(game.puzzle, game.board, hand.spot) else return false
  fresh != besides and fresh.move() is :write(target, _) and target == hand.spot
}

pub fn tell_more() {
  @stage = :verdict
  layout.scroll_to_answer()
}

pub fn accept() {
  if @hint is some(showing) { game.play(showing.move()) }
}

pub fn dismiss() { @stage = :closed }

// Whether the hint is about other pages, so that this one should fade.
pub fn looks_past(row: Size) -> Bool {
  showing = @hint else return false
  row != showing.move().row() and not (@explanation?.lineup is some(lineup) and lineup.has_row(row))
}

// Whether this cell is where the hint's two headings first differ.
pub fn points_at(row: Size, column: Size) -> Bool {
  @explanation?.lineup is some(lineup) and lineup.position == column and lineup.has_row(row)
}
