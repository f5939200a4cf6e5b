// Playing by keyboard.
import widgets/shortcuts { Command }
import ./advice
import ./game
import ./hand
import ./notices
import ./rules/board { Book, Spot }
import ./rules/column { Letter }
import ./rules/walk { Direction, first_smudge, next_smudge }
import ./rules/worksheet { Step }

pub type Deed =
  | go(Direction)
  | file(Book)
  | erase
  | pencil
  | step(Step)
  | hint
  | undo
  | redo
  | cancel

// The help lists these.
pub const commands: List<Command<Deed>> = [
  Command { id: :file(:red), label: "File the page in red", keys: "shift+left" },
  Command { id: :file(:blue), label: "File the page in blue", keys: "shift+right" },
  Command { id: :erase, label: "Rub out a letter, or clear notes", keys: "backspace" },
  Command { id: :pencil, label: "Turn Pencil on or off (period)", keys: "." },
  Command { id: :step(:begin_trial), label: "Try something", keys: "(" },
  Command { id: :step(:keep), label: "Keep the trial", keys: ")" },
  Command { id: :step(:go_back), label: "Go back from the trial", keys: "-" },
  Command { id: :hint, label: "Hint", keys: "?" },
  Command { id: :undo, label: "Undo", keys: "mod+z" },
  Command { id: :redo, label: "Redo", keys: "mod+shift+z" },
]

const plain_commands: List<Command<Deed>> = [
  Command { id: :go(:up), label: "Up", keys: "up" },
  Command { id: :go(:down), label: "Down", keys: "down" },
  Command { id: :go(:left), label: "Left", keys: "left" },
  Command { id: :go(:right), label: "Right", keys: "right" },
  Command { id: :erase, label: "Rub out a letter, or clear notes", keys: "delete" },
  Command { id: :cancel, label: "Let go", keys: "escape" },
]

var listener = shortcuts.Listener()

pub fn press(event: KeyEvent) {
  if game.is_solved { return }
  if @listener.press(event, commands + plain_commands) is some(deed) {
    // A key that's held down would go on to clear the notes under a letter, or flick Pencil.
    if not (event.repeat and deed is :erase | :pencil) { carry_out(deed) }
  } else if letter_of(event) is some(letter) and hand.spot is some(spot) {
    event.prevent_default()
    if not hand.is_penciling {
      type_letter(spot, letter)
    } else if not event.repeat {
      type_note(spot, letter)
    }
  }
}

// A key that's pressed on a smudge is meant for that smudge, unless it's only passing through or
// pressing the button.
pub fn press_on(spot: Spot, event: KeyEvent) {
  if not ["Tab", "Shift", "Enter", " "].has(event.key) { hand.pick_smudge(spot) }
}

fn letter_of(event: KeyEvent) -> Letter? {
  if event.ctrl or event.meta or event.alt or event.key.size != 1 { return none }
  Letter.of(event.key[0].upper_ascii())
}

fn carry_out(deed: Deed) {
  match deed {
    :go(direction) => go(direction)
    :file(book) => if hand.spot is some(spot) { game.toggle_book(spot.row, book) }
    :erase => if hand.spot is some(spot) { hand.rub_out(spot) }
    :pencil => hand.toggle_pencil()
    :step(step) => game.take_step(step)
    :hint => advice.ask()
    :undo => game.undo_move()
    :redo => game.redo_move()
    :cancel => if advice.hint is none { hand.let_go() } else { advice.dismiss() }
  }
}

fn go(direction: Direction) {
  found = match hand.spot {
    some(from) => next_smudge(game.board, from, direction)
    none => first_smudge(game.board)
  }

  if found is some(spot) { hand.go_to(spot) }
}

fn type_letter(spot: Spot, letter: Letter) {
  column = game.board.columns[spot.column]
  if column.cells[spot.row] == :written(letter) { return }

  if column.spare.has(letter) {
    game.play(:write(spot, letter))
  } else if column.cells.find(:written(letter)) is some(row) {
    notices.say_in_use(letter, spot.column, row)
  } else {
    notices.say_unlisted(letter, spot.column)
  }
}

fn type_note(spot: Spot, letter: Letter) {
  if not game.sheet.is_open(spot) {
    notices.say_not_open()
  } else if game.board.columns[spot.column].listed.has(letter) {
    hand.note(letter, spot)
  } else {
    notices.say_unlisted(letter, spot.column)
  }
}
