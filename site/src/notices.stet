// Every notice that the page raises. Those about a key go by themselves, and the rest stay.
import widgets/toasts
import ./puzzles/catalog { PuzzleId }
import ./rules/column { Letter }

pub fn say_no_such_puzzle(opened: PuzzleId) {
  text = "There’s no such puzzle, so {opened.title()} was opened instead."
  toasts.show(text, kind: :warning, duration: 0s)
}

pub fn say_unlisted(letter: Letter, column: Size) {
  say_briefly("There’s no {Char(letter)} below column {column + 1}.")
}

pub fn say_in_use(letter: Letter, column: Size, row: Size) {
  say_briefly("Column {column + 1}’s {Char(letter)} is already on page {row + 1}.")
}

pub fn say_not_open() {
  say_briefly("Pencil is on, and notes go only in open smudges.")
}

fn say_briefly(text: Str) { toasts.show(text, duration: 3s) }

// Stopping this takes the notice away.
pub action warn_unsaved() {
  skip if running

  await warn("Your changes couldn't be saved on this device.")
}

pub action warn_unread() {
  skip if running

  await warn("Some of your saved progress couldn’t be read.")
}

// Only a toast with a button can be waited for, and so be shown once or taken away.
fn warn(text: Str) {
  _ = await toasts.show_with_button(text, "OK", kind: :error, duration: 0s)
}
