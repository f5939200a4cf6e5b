// Plays in two tabs at random, and compares the page after each step with a plain model of the
// game.
import random { Rng }
import test_tabs { BrowserTab, css, open_tab, wait }
import ./player {
  choose, count_shown, file, flags, headings, is_trying, note, notes_at, pages_in, says_unsaved,
  smudge, tally, title,
}

with test_tabs

// `line` is the puzzle, with small letters for its smudges. `books` is its answer with red on top.
table Sample | level: Str | number: Int | line: Str                                         | books: Str {
  first      | "Hamlet"   | 1           | "WIlI lENi LEno WivE wuLE LeNu"                   | "rbbrrb"
  second     | "Hamlet"   | 2           | "MUmA LaNa muNY wOvA LAni lANy"                   | "rbrrbb"
  larger     | "Village"  | 1           | "WOdIK feBaY jAvEY VUVaY WolEk WOlen woLEr VuVok" | "rbbbrrrb"
}

// A row is its book's initial or a dash, and then its letters, which are small until they're
// written.
type Marks = List<List<u8>>

// A note is a row, a place in that row of the marks, and a letter.
data Sheet { marks: Marks, notes: Set<(Int, Int, u8)> = Set(), trial: Marks? = none }

data Record { sheet: Sheet, hints: Int = 0, is_solved: Bool = false, has_star: Bool = false }

// A sheet that Undo or Redo leads to, and whether it's a Start over that lies between.
data Stop { sheet: Sheet, is_across_start: Bool = false }

// Each Start over begins a new go. `earlier_hints` has the hints of each go that Undo can return
// to, and `later_hints` has the count that each go was left with by Undo.
data Seat {
  open: Sample = :first,
  past: List<Stop> = [],
  future: List<Stop> = [],
  earlier_hints: List<Int> = [],
  later_hints: List<Int> = [],
  has_hint: Bool = false,
}

// Each seat has its own records, which differ from the saved ones only after storage has been full.
data Model {
  saved: List<Record>,
  records: List<List<Record>>,
  seats: List<Seat> = [Seat {}, Seat {}],
  is_full: Bool = false,
}

type Action =
  | file(row: u8, is_red: Bool)
  | write_or_erase(which: u8)
  | finish
  | undo
  | redo
  | start_over
  | hint
  | open(Sample)
  | reload
  | note(which: u8, choice: u8)
  | rub_out(which: u8)
  | begin_or_keep
  | begin_or_go_back
  | hint_with_no_pick

// Generated lists would run this 200 times, which takes minutes, so a few long games are drawn.
const games = 8
const steps_in_a_game = 60

fn draw_action(edit rng: Rng) -> Action {
  choices: List<Action> = [
    :file(u8(rng.below(256)), rng.chance(0.5)),
    :write_or_erase(u8(rng.below(256))),
    :finish,
    :undo,
    :undo,
    :redo,
    :start_over,
    :hint,
    :open(Sample.all[rng.below(Sample.all.size)]),
    :reload,
  ]
  choices[rng.below(choices.size)]
}

// These keep to the first few smudges, so that notes and letters often meet. A note moves the pick,
// which would choose the hint.
fn draw_with_working(edit rng: Rng) -> Action {
  usual = draw_action(edit rng)
  if rng.chance(0.45) {
    return if usual == :hint { :hint_with_no_pick } else { usual }
  }

  which = u8(rng.below(5))
  choices: List<Action> = [
    :note(which, u8(rng.below(256))),
    :note(which, u8(rng.below(256))),
    :rub_out(which),
    :write_or_erase(which),
    :begin_or_keep,
    :begin_or_go_back,
    :hint_with_no_pick,
  ]
  choices[rng.below(choices.size)]
}

fn blank_marks(sample: Sample) -> Marks {
  sample.line.words().list().map(word => "-{word}".bytes.list())
}

fn blank_sheet(sample: Sample) -> Sheet { Sheet { marks: blank_marks(sample) } }

// Each smudge's row, and its place in that row of the marks.
fn smudges(sample: Sample) -> List<(Int, Int)> {
  var found = List<(Int, Int)>()
  for row, marks in blank_marks(sample) {
    for at, letter in marks {
      if letter >= 'a' { found.push((row, at)) }
    }
  }

  found
}

fn Model.record(self, seat: Int) -> edit Record { @records[seat][Int(@seats[seat].open)] }

fn Model.is_finished(self, seat: Int) -> Bool {
  (marks, books) = (@record(seat).sheet.marks, @seats[seat].open.books)
  swapped = books.bytes.map(book => if book == 'r' { u8('b') } else { 'r' })
  filed = marks.map(row => row[0])
  (filed == books.bytes or filed == swapped) and marks.all(row => row[1..].all(it => it < 'a'))
}

// Saves every puzzle that a seat has changed. Those marks win over the other seat's, which loses
// its undoing with them, but no star and no hint that it had yet to save.
fn Model.save(edit self, seat: Int) {
  other = 1 - seat
  for at, sample in Sample.all {
    (ours, theirs) = (copy @records[seat][at], copy @records[other][at])
    if ours == @saved[at] { continue }
    hints = if theirs.hints == @saved[at].hints {
      ours.hints
    } else {
      max(ours.hints, theirs.hints)
    }

    is_afresh = hints < theirs.hints
    if @seats[other].open == sample and (is_afresh or theirs.sheet != ours.sheet) {
      has_hint = @seats[other].has_hint and theirs.sheet.marks == ours.sheet.marks and not is_afresh
      @seats[other] = Seat { open: sample, has_hint }
    }

    @records[other][at] = Record {
      sheet: ours.sheet,
      hints,
      is_solved: ours.is_solved or theirs.is_solved,
      has_star: ours.has_star or theirs.has_star,
    }

    @saved[at] = ours
  }
}

fn Model.set(edit self, seat: Int, take sheet: Sheet) {
  if sheet.marks != @record(seat).sheet.marks { @seats[seat].has_hint = false }
  @record(seat).sheet = sheet
  if @is_finished(seat) {
    @record(seat).sheet.trial = none
    @record(seat).is_solved = true
    if @record(seat).hints == 0 { @record(seat).has_star = true }
  }
}

fn Model.step_to(edit self, seat: Int, take sheet: Sheet) {
  if sheet == @record(seat).sheet { return }
  @seats[seat].past.push(Stop { sheet: @record(seat).sheet })
  @seats[seat].future.clear()
  @set(seat, sheet)
}

fn Model.has_something_to_clear(self, seat: Int) -> Bool {
  @record(seat).sheet != blank_sheet(@seats[seat].open) or @record(seat).hints > 0
}

fn Model.begin_go(edit self, seat: Int, hints: Int) {
  left_behind = @record(seat).hints - hints
  @seats[seat].earlier_hints.push(left_behind)
  if left_behind > 0 { @seats[seat].has_hint = false }
  @record(seat).hints = hints
}

fn Model.move_to(edit self, seat: Int, take marks: Marks) {
  @step_to(seat, Sheet { ..@record(seat).sheet, marks })
}

// Types one of the column's listed letters with Pencil on.
fn Model.note(edit self, seat: Int, tab: BrowserTab, row: Int, at: Int, choice: Int) {
  listed = blank_marks(@seats[seat].open).map(it => it[at]).filter(it => it >= 'a')
  letter = listed[choice % listed.size].upper_ascii()
  note(tab, row + 1, at, "{Char(letter)}")
  var sheet = copy @record(seat).sheet

  // The page says why it can't, for a few seconds.
  if sheet.marks[row][at] < 'a' { return wait(10s) }
  if not sheet.notes.add((row, at, letter)) { sheet.notes.swap_remove((row, at, letter)) }
  @step_to(seat, sheet)
}

fn Model.rub_out(edit self, seat: Int, tab: BrowserTab, row: Int, at: Int) {
  var sheet = copy @record(seat).sheet
  if sheet.marks[row][at] < 'a' { return @write_or_erase(seat, tab, row, at) }
  tab.press_in(smudge(row + 1, at), "backspace")
  sheet.notes.retain(it => (it.0, it.1) != (row, at))
  @step_to(seat, sheet)
}

fn Model.begin_or_end_trial(edit self, seat: Int, tab: BrowserTab, ending: Str) {
  var sheet = copy @record(seat).sheet
  if sheet.trial.take() is some(began) {
    tab.click(ending)
    if ending == "Go back" { sheet.marks = began }
  } else {
    tab.click("Try something")
    sheet.trial = sheet.marks
  }

  @step_to(seat, sheet)
}

fn Model.file(edit self, seat: Int, tab: BrowserTab, row: Int, book: u8) {
  file(tab, row + 1, if book == 'r' { "red" } else { "blue" })
  var marks = copy @record(seat).sheet.marks
  marks[row][0] = if marks[row][0] == book { '-' } else { book }
  @move_to(seat, marks)
}

fn Model.write_or_erase(edit self, seat: Int, tab: BrowserTab, row: Int, at: Int) {
  var marks = copy @record(seat).sheet.marks
  letter = marks[row][at]
  tab.press_in(smudge(row + 1, at), if letter >= 'a' { "{Char(letter)}" } else { "backspace" })
  marks[row][at] = if letter >= 'a' { letter.upper_ascii() } else { letter.lower_ascii() }
  @move_to(seat, marks)
}

fn Model.act(edit self, seat: Int, tab: BrowserTab, action: Action) {
  open = @seats[seat].open
  match action {
    :open(sample) => {
      choose(tab, sample.level, sample.number)
      if sample != open { @seats[seat] = Seat { open: sample } }
    }
    :reload => {
      tab.reload()
      @records[seat] = @saved
      @seats[seat] = Seat { open }
    }
    // Nothing else can be done with a solved puzzle.
    _ if @is_finished(seat) => {
      tab.click("Play it again")
      @seats[seat] = Seat { open }
      @record(seat).hints = 0
      @set(seat, blank_sheet(open))
    }
    :file(row, is_red) => @file(seat, tab, row % open.books.size, if is_red { 'r' } else { 'b' })
    :write_or_erase(which) => {
      (row, at) = smudges(open)[which % smudges(open).size]
      @write_or_erase(seat, tab, row, at)
    }
    :finish => {
      for (row, at) in smudges(open) {
        if @record(seat).sheet.marks[row][at] >= 'a' { @write_or_erase(seat, tab, row, at) }
      }

      for row, book in open.books.bytes {
        if @record(seat).sheet.marks[row][0] != book and not @is_finished(seat) {
          @file(seat, tab, row, book)
        }
      }
    }
    :undo => if @seats[seat].past.pop() is some(stop) {
      tab.click("Undo")
      @seats[seat].future.push(Stop { ..stop, sheet: @record(seat).sheet })
      if stop.is_across_start {
        @seats[seat].later_hints.push(@record(seat).hints)
        @record(seat).hints += @seats[seat].earlier_hints.pop() else panic("a go was begun")
      }

      @set(seat, stop.sheet)
    }
    :redo => if @seats[seat].future.pop() is some(stop) {
      tab.click("Redo")
      @seats[seat].past.push(Stop { ..stop, sheet: @record(seat).sheet })
      if stop.is_across_start {
        hints = @seats[seat].later_hints.pop() else panic("a go was undone")
        @begin_go(seat, hints)
      }

      @set(seat, stop.sheet)
    }
    :start_over => if @has_something_to_clear(seat) {
      tab.click("Start over")
      @seats[seat].past.push(Stop { sheet: @record(seat).sheet, is_across_start: true })
      @seats[seat].future.clear()
      @begin_go(seat, 0)
      @set(seat, blank_sheet(open))
    }
    :note(which, choice) => @note(seat, tab, smudges(open)[which].0, smudges(open)[which].1, choice)
    :rub_out(which) => @rub_out(seat, tab, smudges(open)[which].0, smudges(open)[which].1)
    :begin_or_keep => @begin_or_end_trial(seat, tab, "Keep")
    :begin_or_go_back => @begin_or_end_trial(seat, tab, "Go back")
    :hint | :hint_with_no_pick => {
      if action == :hint_with_no_pick { tab.press_in("Hint", "escape") }
      for target in ["Hint", "Close the hint"] { tab.click(target) }
      if not @seats[seat].has_hint { @record(seat).hints += 1 }
      @seats[seat].has_hint = true
    }
  }
}

// A change is either saved, or the player is told that it isn't.
fn Model.take_turn(edit self, seat: Int, tab: BrowserTab, action: Action) {
  before = copy @records[seat]
  @act(seat, tab, action)
  has_changed = action != :reload and @records[seat] != before
  if @is_full {
    if has_changed and @records[seat] != @saved { expect says_unsaved(tab) }
  } else if has_changed or action is :open(_) | :hint | :hint_with_no_pick {
    @save(seat)
    expect not says_unsaved(tab)
  }
}

fn Model.check_board(self, seat: Int, tab: BrowserTab) {
  (open, record) = (@seats[seat].open, @record(seat))
  expect title(tab) == "{open.level} {open.number}"
  expect headings(tab)
    == record.sheet.marks.map(row => row[1..].filter(it => it < 'a').utf8_lossy()).join(" ")
  for book in ["red", "blue"] {
    pages = List
      .filled_by(record.sheet.marks.size, row => row + 1)
      .filter(page => record.sheet.marks[page - 1][0] == book[0])
    expect pages_in(tab, book) == pages.map(page => "{page}").join(" ")
  }

  is_counting = record.hints > 0 and not @is_finished(seat)
  expect count_shown(tab) == if is_counting { record.hints.with_noun("hint", "hints") } else { "" }
  if @is_finished(seat) {
    words = if record.hints == 0 { "without a single hint" } else { "with {record.hints} hint" }
    expect tally(tab).contains(words)
  } else {
    expect tab.is_disabled("Undo") == @seats[seat].past.is_empty()
    expect tab.is_disabled("Redo") == @seats[seat].future.is_empty()
    expect tab.is_disabled("Start over") == not @has_something_to_clear(seat)
  }
}

fn Model.check_working(self, seat: Int, tab: BrowserTab) {
  Sheet { marks, notes, trial } = @record(seat).sheet
  var shown = 0, flagged = List<Text>()
  for (row, at) in smudges(@seats[seat].open) {
    noted = notes.keys().filter(it => (it.0, it.1) == (row, at)).map(it => it.2).sorted()
    if marks[row][at] < 'a' or noted.is_empty() { continue }

    // Only right letters are written here, so a spare one is one that's still small.
    expected = noted.map(it => if marks.any(other => other[at] == it.lower_ascii()) {
      it
    } else {
      it.lower_ascii()
    })

    expect notes_at(tab, row + 1, at) == expected.utf8_lossy()
    shown += noted.size
  }

  for row, began in trial else [] {
    for at, mark in began {
      if mark != marks[row][at] {
        flagged.push(if at == 0 { "{row + 1}" } else { "{row + 1}:{at}" })
      }
    }
  }

  expect tab.count(css(".note")) == shown
  expect is_trying(tab) == (trial is not none) and flags(tab) == flagged.join(" ")
}

fn Model.check_keypad(self, seat: Int, tab: BrowserTab) {
  tab.click(css("#choose"))
  for sample in Sample.all {
    record = @records[seat][Int(sample)]
    state = if record.has_star {
      "solved without hints"
    } else if record.is_solved {
      "solved"
    } else if record.sheet == blank_sheet(sample) {
      "new"
    } else {
      "begun"
    }

    tab.click(sample.level)
    expect tab.is_visible("{sample.level} {sample.number}, {state}")
  }

  tab.click("Close")
}

// At each step, storage fills up or gets room again with the chance that's given.
fn play_game(seed: Int, storage_chance: F64, has_working: Bool = false) {
  tabs = [open_tab("/?puzzle=hamlet-1"), open_tab("/?puzzle=hamlet-1")]
  blank = Sample.all.map(it => Record { sheet: blank_sheet(it) })
  var model = Model { saved: blank, records: [blank, blank] }
  var rng = random.new(seed), mishaps = random.stream(seed, 1), acting = 0
  for _ in 0..steps_in_a_game {
    if mishaps.chance(storage_chance) {
      model.is_full = not model.is_full
      for tab in tabs { tab.set_storage_full(model.is_full) }
    }

    if rng.chance(0.25) { acting = 1 - acting }
    action = if has_working { draw_with_working(edit rng) } else { draw_action(edit rng) }
    model.take_turn(acting, tabs[acting], action)
    if says_unsaved(tabs[acting]) and mishaps.chance(0.5) { tabs[acting].click("Dismiss") }
    for seat, tab in tabs {
      model.check_board(seat, tab)
      if has_working { model.check_working(seat, tab) }
    }
  }

  // Finishing each puzzle shows that its count of hints is the one that decides the star.
  model.check_keypad(0, tabs[0])
  for sample in Sample.all.filter(it => model.records[0][Int(it)].hints > 0) {
    model.take_turn(0, tabs[0], :open(sample))
    if not model.is_finished(0) { model.take_turn(0, tabs[0], :finish) }
    model.check_board(0, tabs[0])
  }

  model.check_keypad(1, tabs[1])
}

test "two tabs agree with a plain model of the marks, the undoing, the hints and the stars" {
  set_time_limit(120s)
  play_game(each(0..games), 0.0)
}

test "they agree with it while storage fills up and empties, and say what isn't saved" {
  set_time_limit(120s)
  play_game(each(0..2 * games), 0.25)
}

test "they agree with it on notes and trials too, whether or not storage fills up" {
  set_time_limit(240s)
  play_game(each(0..games), each(0.0, 0.25), has_working: true)
}
