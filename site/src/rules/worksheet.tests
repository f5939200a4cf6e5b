import ./helpers { board_of, write }

const hamlet = "WIlI lENi LEno WivE wuLE LeNu"

fn note(row: Size, column: Size, letter: Letter) -> Step {
  :toggle_note(Note { spot: Spot { row, column }, letter })
}

const first_smudge = Spot { row: 0, column: 2 }

test "notes are listed alphabetically, and noting a letter again removes it" {
  var sheet = Worksheet(board_of(hamlet))
  for letter in "VNLN".bytes { expect sheet.take_step(note(0, 2, letter)) }
  expect sheet.notes_at(first_smudge) == "LV".bytes
  expect sheet.board.is_untouched() and not sheet.is_blank()
}

test "only a listed letter can be noted, even one in use, and only in an open smudge" {
  var sheet = Worksheet(board_of(hamlet))
  expect sheet.play(write(2, 2, 'L'))
  for step in [
    note(0, 2, 'W'), note(0, 0, 'W'), note(2, 2, 'N'), note(6, 2, 'L'), note(0, 4, 'L'),
  ] {
    expect not sheet.take_step(step)
  }

  expect sheet.take_step(note(0, 2, 'L'))
}

test "a letter keeps a smudge's notes from being cleared, and other smudges keep theirs" {
  var sheet = Worksheet(board_of(hamlet))
  expect sheet.take_step(note(0, 2, 'V')) and sheet.take_step(note(2, 2, 'V'))
  expect sheet.play(write(0, 2, 'L')) and not sheet.take_step(:clear_notes(first_smudge))
  expect sheet.play(:erase(first_smudge)) and sheet.notes_at(first_smudge) == "V".bytes
  expect sheet.take_step(:clear_notes(first_smudge))
  expect not sheet.take_step(:clear_notes(first_smudge))
  expect sheet.notes.keys() == [Note { spot: Spot { row: 2, column: 2 }, letter: 'V' }]
}

test "a trial flags what differs from its beginning, and going back undoes just that" {
  var sheet = Worksheet(board_of(hamlet, books: "R"))
  expect sheet.play(write(0, 2, 'L')) and sheet.play(write(2, 2, 'N'))
  began = copy sheet.board
  expect not sheet.take_step(:keep) and not sheet.take_step(:go_back)
  expect sheet.take_step(:begin_trial) and not sheet.take_step(:begin_trial)

  // The L moves down a page, and page 1 ends up in the book that it began in.
  expect sheet.play(:erase(first_smudge)) and sheet.play(write(2, 2, 'L'))
  for row in [0, 1] { expect sheet.play(:file(row, :blue)) }
  expect sheet.play(:file(0, :red)) and sheet.take_step(note(0, 2, 'V'))
  expect [0, 1, 2].map(row => sheet.flags_page(row)) == [false, true, false]
  expect [0, 2, 3].map(row => sheet.flags_smudge(Spot { row, column: 2 })) == [true, true, false]

  expect sheet.take_step(:go_back)
  expect sheet.board == began and sheet.trial is none and sheet.notes_at(first_smudge) == "V".bytes
}

test "solving the puzzle ends the trial, and no other can begin" {
  var sheet = Worksheet(board_of("Ab", books: "R"))
  expect sheet.take_step(:begin_trial) and sheet.play(write(0, 1, 'B'))
  expect sheet.board.is_solved() and sheet.trial is none and not sheet.take_step(:begin_trial)
}
