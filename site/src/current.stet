// The sitting that this tab has open. Only this file can change it, so a change always starts from
// the newest save, and is always saved.
import storage
import ./address
import ./hand
import ./puzzles/catalog { PuzzleId }
import ./saving
import ./sitting { Sitting }

live other_tabs = storage.watch(saving.key, on.outside_change: catch_up())

pub var sitting = Sitting(address.puzzle_to_open(), saving.progress)

// Whether anything has been played or chosen in this tab.
pub var has_begun = false

// The count that's shown is the one that's recorded, and so the one that decides the star.
tested claim @sitting.hints == saving.progress.attempt(@sitting.id).hints

// A save replaces the whole board, so a change has to start from the newest one, even if this tab
// hasn't been told of it yet.
pub fn catch_up() {
  if saving.read_again() and @sitting.follow(saving.progress) { hand.let_go() }
}

// `make_change` returns false if there's nothing to save, and then so does this.
pub fn change(make_change: fn(edit Sitting) -> Bool) -> ignorable Bool {
  catch_up()
  counted = @sitting.hints
  if not make_change(edit @sitting) { return false }
  save(has_count_fallen: @sitting.hints < counted)
  true
}

// Opens a puzzle that the player has chosen, which makes it the latest.
pub fn choose(id: PuzzleId) {
  catch_up()
  turn_to(id)
  save()
}

// Opens a puzzle, and saves nothing. If it's already open, its Undo is kept.
pub fn turn_to(id: PuzzleId) {
  hand.start_afresh()
  if id != @sitting.id { @sitting = Sitting(id, saving.progress) }
}

fn save(has_count_fallen: Bool = false) {
  @has_begun = true
  saving.record(@sitting, has_count_fallen)
}
