import random
import ./progress { merge }
import ./puzzles/catalog { first_puzzle }
import ./rules/helpers { marks_on }
import ./rules/worksheet { Note }

fn save(sitting: Sitting, edit progress: Progress) {
  progress.record(sitting.id, sitting.sheet, sitting.hints)
}

test "a hint in one tab costs the star in another, whenever that one hears of it" {
  var progress = Progress()
  var asking = Sitting(first_puzzle, progress)
  var solving = Sitting(first_puzzle, progress)
  marks = marks_on(solving.puzzle.red_on_top)
  asks_at = each(0..17)
  hears_at = each(0..=17)
  for turn, mark in marks {
    if turn == asks_at {
      _ = asking.follow(progress)
      asking.take_hint(none)
      save(asking, edit progress)
    }

    if turn == hears_at { _ = solving.follow(progress) }
    expect solving.play(mark)
    save(solving, edit progress)
  }

  expect progress.attempt(first_puzzle).best == :solved
}

test "a hint that couldn't be saved still counts after another tab saves" {
  var ours = Progress(), theirs = Progress(), sitting = Sitting(first_puzzle, ours)
  sitting.take_hint(none)
  save(sitting, edit ours)
  save(Sitting(first_puzzle.next(), theirs), edit theirs)
  expect not sitting.follow(merge(Progress(), ours, theirs))
  expect sitting.hints == 1
}

test "hints are counted afresh once another tab has played again, even if its solve wasn't seen" {
  var progress = Progress(), sitting = Sitting(first_puzzle, progress)
  sitting.take_hint(none)
  save(sitting, edit progress)
  progress.begin_again(first_puzzle)
  expect sitting.follow(progress)
  expect sitting.hints == 0
}

const spot = Spot { row: 0, column: 2 }

test "a change of notes is a step for Undo that leaves the hint, even if it's another tab's" {
  var progress = Progress(), sitting = Sitting(first_puzzle, progress)
  sitting.take_hint(none)
  given = sitting.latest_hint else panic("a blank board has a hint")
  expect sitting.take_step(:toggle_note(Note { spot, letter: 'V' }))
  expect sitting.take_step(:clear_notes(spot)) and sitting.sheet.is_blank()
  expect sitting.undo() and sitting.sheet.notes_at(spot) == "V".bytes
  save(sitting, edit progress)

  var other = Sitting(first_puzzle, progress)
  expect other.take_step(:clear_notes(spot))
  save(other, edit progress)
  expect not sitting.follow(progress)
  expect sitting.sheet.is_blank() and not sitting.can_undo() and not sitting.can_redo()
  expect sitting.latest_hint == given
  sitting.take_hint(none)
  expect sitting.hints == 1
}

// One tab: what it last read from storage, that with its own changes, and its play.
data Tab { stored: Progress, progress: Progress, sitting: Sitting }

type Press = follow_hint | peek | start_over | undo | redo

fn Tab.catch_up(edit self, storage: Progress) {
  @progress = merge(base: @stored, ours: @progress, theirs: storage)
  @stored = storage
  _ = @sitting.follow(@progress)
}

fn Tab.press(edit self, press: Press) {
  counted = @sitting.hints
  match press {
    :follow_hint | :peek => @sitting.take_hint(none)
    :start_over => _ = @sitting.start_over()
    :undo => _ = @sitting.undo()
    :redo => _ = @sitting.redo()
  }

  if press == :follow_hint and @sitting.latest_hint?.hint is some(hint) {
    expect @sitting.play(hint.move())
  }

  if @sitting.hints < counted { @progress.begin_again(@sitting.id) }
  save(@sitting, edit @progress)
}

// Only hints make marks here, so there can never be more marks than hints.
test "no order of Start over, Undo, Redo and failed saves keeps a hint's mark without its hint" {
  set_time_limit(120s)
  var rng = random.new(each(0..100)), storage = Progress(), acting = 0
  fresh = Tab { stored: storage, progress: storage, sitting: Sitting(first_puzzle, storage) }
  var tabs = [fresh, fresh]
  for _ in 0..100 {
    if rng.chance(0.1) { acting = 1 - acting }
    edit tab = tabs[acting]
    tab.catch_up(storage)
    tab.press(Press.all[rng.below(Press.all.size)])
    if rng.chance(0.7) {
      storage = tab.progress
      tab.stored = storage
    }

    board = tab.sitting.sheet.board
    written = board.columns.sum(column => column.listed.size - column.spare.size)
    expect board.books.count(book => book is not none) + written <= tab.sitting.hints
  }
}
