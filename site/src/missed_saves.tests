// A tab can be used before it has heard of another's save. That has to end as if it had heard.
import json
import test_tabs { BrowserTab, open_tab }
import ./player { choose, file, flags, headings, notes_at, pages_in, smudge, solve }
import ./progress { Progress }
import ./puzzles/catalog { first_puzzle }
import ./rules/board { Spot }
import ./rules/helpers { marks_on }
import ./rules/worksheet { Note, Worksheet }

with test_tabs

type Deed =
  | file
  | type_letter
  | hint
  | undo
  | redo
  | start_over
  | reopen
  | open_other
  | play_again
  | note
  | rub_out
  | begin_trial
  | keep
  | go_back

const all_marks = 17

// What another tab saves once it has made this many of Hamlet 1's marks, and taken a hint. It may
// have begun with a note and a trial.
fn saved_after(count: Int, has_working: Bool) -> Text {
  puzzle = first_puzzle.load()
  var board = copy puzzle.start, progress = Progress()
  for mark in marks_on(puzzle.blue_on_top)[..count] { board.play(mark) }
  noted = Note { spot: Spot { row: 5, column: 3 }, letter: 'U' }
  sheet = if has_working {
    Worksheet(board, notes: [noted], trial: puzzle.start)
  } else {
    Worksheet(board)
  }

  progress.record(first_puzzle, sheet, 1)
  json.encode(progress)
}

// Plays as far as it takes for the deed's button to be there.
fn tab_ready_for(deed: Deed, browser: Str) -> BrowserTab {
  tab = open_tab(if deed == :reopen { "/?puzzle=town-1" } else { "/" }, browser: browser)
  if deed == :play_again {
    solve(tab)
  } else {
    if deed is :keep | :go_back { tab.click("Try something") }
    for page in [1, 2] { file(tab, page, "red") }
    tab.click("Undo")
    if deed == :note { tab.click("Pencil") }
  }

  tab
}

fn carry_out(tab: BrowserTab, deed: Deed) {
  match deed {
    :file => file(tab, 6, "blue")
    :type_letter | :note => tab.press_in(smudge(6, 4), "u")
    :hint => tab.click("Hint")
    :undo => tab.click("Undo")
    :redo => tab.click("Redo")
    :start_over => tab.click("Start over")
    :reopen => choose(tab, "Hamlet", 1)
    :open_other => choose(tab, "Hamlet", 2)
    :play_again => tab.click("Play it again")
    :rub_out => tab.press_in(smudge(6, 4), "backspace")
    :begin_trial => tab.click("Try something")
    :keep => tab.click("Keep")
    :go_back => tab.click("Go back")
  }
}

table is_still_offered(deed: Deed, is_solved: Bool, has_trial: Bool) -> Bool {
  :reopen or :open_other | _ | _ => true
  :undo or :redo         | _ | _ => false
  :play_again            | _ | _ => is_solved
  :begin_trial           | _ | _ => not is_solved and not has_trial
  :keep or :go_back      | _ | _ => not is_solved and has_trial
  _                      | _ | _ => not is_solved
}

fn outcome(tab: BrowserTab) -> List<Text> {
  saved = tab.stored(:unsent, "progress") else panic("another tab has saved")
  [
    headings(tab),
    pages_in(tab, "red"),
    pages_in(tab, "blue"),
    notes_at(tab, 6, 4),
    flags(tab),
    saved,
  ]
}

test "whatever is done in a tab that missed a save ends as it does in one that heard" {
  set_time_limit(120s)
  deed = Deed.all[each(0..Deed.all.size)]
  (count, has_working) = each((1, false), (9, false), (all_marks, false), (9, true))
  saved = saved_after(count, has_working)
  (heard, missed) = (tab_ready_for(deed, "heard"), tab_ready_for(deed, "missed"))
  heard.store(:unsent, "progress", saved)
  missed.store(:unsent, "progress", saved, is_heard: false)

  // What the tab that heard no longer offers has to do nothing in the other.
  if is_still_offered(deed, count == all_marks, has_working) { carry_out(heard, deed) }
  carry_out(missed, deed)
  expect outcome(missed) == outcome(heard)
}

test "a tab that missed another's save doesn't erase it by opening that puzzle" {
  tab = open_tab("/?puzzle=town-1")
  theirs = `{"latest":"hamlet-1","attempts":{"hamlet-1":{"pages":["rWIVI"]}}}`
  tab.store(:unsent, "progress", theirs, is_heard: false)
  choose(tab, "Hamlet", 1)
  tab.reload()
  expect headings(tab) == "WIVI EN LE WE LE LN" and pages_in(tab, "red") == "1"
}
