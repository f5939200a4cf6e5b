// Puts a hint into words. The clue says where to look, and the verdict says what follows.
import ../rules/answers { can_be_finished }
import ../rules/board { Board, Book, Move, Spot }
import ../rules/deduction { Deduction }
import ../rules/hint { Hint, hint_for }
import ../rules/puzzle { Puzzle }
import ../rules/squeeze { Fit }
import ./lineup {
  Glyph, Line, Lineup, Opening, Ruling, Tie, is_squeeze, misfit_lineup, rulings, squeeze_lineup,
}
import ./reading { demonstrates }

pub data Explanation {
  title: Text,
  clue: Text,
  verdict: Text,
  lineup: Lineup? = none,
  rulings: List<Ruling> = [],
}

// Says why a spare letter was turned away although it matches a neighbor's.
pub fn Explanation.footnotes(self) -> List<Text> {
  @rulings.filter(it => it.is_spare).filter_map(it => footnote(it, try it.tie))
}

fn footnote(ruling: Ruling, tie: Tie) -> Text {
  Tie { own, neighbor } = tie
  (side, own_leeway, their_leeway) = if ruling.fit == :too_early {
    ("before", "earlier", "later")
  } else {
    ("after", "later", "earlier")
  }

  fault = if own.letters != neighbor.letters {
    "come {side}"
  } else if own.is_exact and neighbor.is_exact {
    "repeat"
  } else {
    "repeat or come {side}"
  }

  ours = "{if own.is_whole { "be" } else { "begin" }} {spelled_out(own, own_leeway)}"
  link = if not neighbor.is_whole {
    "which begins "
  } else if neighbor.is_exact {
    ""
  } else {
    "which is "
  }

  theirs = "page {neighbor.row + 1}, {link}{spelled_out(neighbor, their_leeway)}"
  "With {Char(ruling.letter)}, page {own.row + 1} would {ours}, and so {fault} {theirs}."
}

fn spelled_out(opening: Opening, leeway: Str) -> Text {
  if opening.is_exact { opening.letters } else { "{opening.letters} or {leeway}" }
}

// What a dotted letter is, among its column's spares.
pub type Standing = earliest | latest | only | range

pub fn dotted(glyph: Glyph) -> (Standing, Text)? {
  match glyph {
    :at_least(letter) => (:earliest, "{Char(letter)}")
    :at_most(letter) => (:latest, "{Char(letter)}")
    :between(first, last) if first == last => (:only, "{Char(first)}")
    :between(first, last) => (:range, "{Char(first)}–{Char(last)}")
    :known(_) | :unknown | :asked => none
  }
}

// Says what each dotted letter stands for, in a sentence for each kind that a page has.
pub fn captions(lineup: Lineup) -> List<Text> {
  var sentences = List<Text>()
  for line in lineup.lines {
    for standing in Standing.all {
      var letters = List<Text>(), places = List<Text>()
      for column, glyph in line.glyphs {
        if dotted(glyph) is some((found, letter)) and found == standing {
          letters.push(letter)
          places.push("{column + 1}")
        }
      }

      if letters.is_empty() { continue }
      (verb, plural) = if letters.size == 1 { ("is", "") } else { ("are", "s") }
      rank = if standing == :range { "earliest and the latest" } else { standing.name }
      subject = "Page {line.row + 1}’s dotted {listed(letters)}"
      sentences.push(
        "{subject} {verb} the {rank} spare{plural} that letter{plural} {listed(places)} can be."
      )
    }
  }

  sentences
}

pub data ExplainedHint { hint: Hint, explanation: Explanation }

// Whether a hint is true of a board, and its picture is enough to show that.
pub spec fn ExplainedHint.suits(self, board: Board, start: Board) -> Bool {
  @hint.is_true_of(board, start)
    and if @hint is :step(deduction) { demonstrates(@explanation.lineup, deduction, board) }
}

// The hint to give, with its explanation. Returns none for a solved board.
pub fn explained_hint_for(puzzle: Puzzle, board: Board, picked: Spot?) -> ExplainedHint? {
  require board.is_same_puzzle_as(puzzle.start)
  claim if result is some(given) { given.suits(board, puzzle.start) }
  claim result?.hint == hint_for(puzzle, board, picked)

  // That's on any board of any puzzle, whatever is picked.
  claim never panics

  hint = try hint_for(puzzle, board, picked)
  ExplainedHint { hint, explanation: explain(board, hint) }
}

fn explain(board: Board, hint: Hint) -> Explanation {
  proved require if hint is :step(deduction) {
    can_be_finished(board) and deduction.has_grounds_in(board)
  }

  claim if hint is :step(deduction) { demonstrates(result.lineup, deduction, board) }

  match hint {
    :wrong_book(row) => mistake(row, "It’s in the wrong book.")
    :wrong_letter(spot) => mistake(spot.row, "Letter {spot.column + 1} is wrong.")
    :top_page(book) => top_page(board, book)
    :step(:out_of_order(row, book)) => out_of_order(board, row, book)
    :step(:no_room(spot, book)) => no_room(board, spot, book)
    :step(:squeezed(spot, book, letter)) => squeezed(board, spot, book, letter)
    :step(:last_letter(spot, letter)) => last_letter(spot, letter)
  }
}

// The words on the button that makes a hint's move.
pub fn offer(move: Move) -> Text {
  match move {
    :file(_, book) => "File it in {book.name}"
    :unfile(_) => "Take it out"
    :write(_, letter) => "Write {Char(letter)}"
    :erase(_) => "Rub it out"
  }
}

// Why a hint isn't about the smudge that was picked.
pub fn not_yet(picked: Spot) -> Text {
  "Other things must be worked out before that smudge ({place_of(picked)})."
}

fn mistake(row: Size, verdict: Str) -> Explanation {
  Explanation {
    title: "Something’s snagged",
    clue: "There’s a mistake on page {row + 1}.",
    verdict,
  }
}

fn top_page(board: Board, book: Book) -> Explanation {
  verdict = if board.books.all(it => it is none) {
    "Only their color tells the books apart, so either will do. Say that it’s {book.name}."
  } else {
    "To match the pages that you’ve filed, it goes in the {book.name} book."
  }

  Explanation {
    title: "Start at the top",
    clue: "Everything else follows once page 1 has a book.",
    verdict,
  }
}

fn out_of_order(board: Board, row: Size, book: Book) -> Explanation {
  proved require Deduction.out_of_order(row, book).has_grounds_in(board)

  lineup = misfit_lineup(board, row, book)
  (upper, lower) = (lineup.lines[0].row, lineup.lines[1].row)
  filed = if upper == row { lower } else { upper }
  place = match lineup.position {
    some(at) => "first differ at letter {at + 1}"
    none => "don’t differ at all"
  }

  fault = misfit(lineup.position is none, lineup.lines.any(line => line.has_dots()))
  conclusion = "Page {filed + 1} is {book.name}, which makes page {row + 1} {book.other().name}."
  Explanation {
    title: "Which book has page {row + 1}?",
    clue: "Compare pages {upper + 1} and {lower + 1}. {hedged(lineup.lines, "They")} {place}.",
    verdict: "{fault}, so they can’t share a book. {conclusion}",
    lineup,
  }
}

table misfit(is_alike: Bool, has_dots: Bool) -> Str {
  false | false => "They’re out of order"
  false | true  => "Whichever spares they get, they’re out of order"
  true  | false => "A book can’t repeat a heading"
  true  | true  => "Whichever spares they get, they’re the same or out of order"
}

fn no_room(board: Board, spot: Spot, book: Book) -> Explanation {
  proved require can_be_finished(board), is_squeeze(board, spot, book)

  lineup = squeeze_lineup(board, spot, book)
  all = rulings(board, spot, book)
  Explanation {
    title: "Which book has page {spot.row + 1}?",
    clue: "Try the spares for {place_of(spot)}. If that page were {book.name}, it would have to come {hemmed_in(lineup, all, spot)}",
    verdict: "{room_left(all, spot)} {turned_away(all)}, so page {spot.row + 1} is {book.other().name}.",
    lineup,
    rulings: all,
  }
}

fn squeezed(board: Board, spot: Spot, book: Book, letter: u8) -> Explanation {
  proved require can_be_finished(board), is_squeeze(board, spot, book)

  lineup = squeeze_lineup(board, spot, book)
  all = rulings(board, spot, book)
  Explanation {
    title: "A squeeze on page {spot.row + 1}",
    clue: "You need {place_of(spot)}. In the {book.name} book, that page has to come {hemmed_in(lineup, all, spot)}",
    verdict: "{room_left(all, spot)} {turned_away(all)}, which leaves {Char(letter)}.",
    lineup,
    rulings: all,
  }
}

fn last_letter(spot: Spot, letter: u8) -> Explanation {
  Explanation {
    title: "Nothing else left",
    clue: "Look at what’s still spare below column {spot.column + 1}.",
    verdict: "There’s only {Char(letter)}, so that goes on page {spot.row + 1}.",
  }
}

fn place_of(spot: Spot) -> Text { "letter {spot.column + 1} of page {spot.row + 1}" }

// Where letters have been supposed, the real headings may differ sooner than the lineup shows.
fn hedged(lines: [Line], subject: Str) -> Text {
  if lines.any(line => line.has_dots()) {
    "Using the dotted letters, {subject.lower_ascii()}"
  } else {
    subject
  }
}

fn hemmed_in(lineup: Lineup, all: [Ruling], spot: Spot) -> Text {
  neighbors = lineup.lines.filter(line => line.row != spot.row)
  bounds = neighbors
    .map(line => "{if line.row < spot.row { "after" } else { "before" }} page {line.row + 1}")
    .join(" and ")
  at = lineup.position else panic("a book without mistakes has no heading twice")
  if neighbors.size == 1 {
    return "{bounds}. The two can first differ at letter {at + 1}."
  }

  clue = "{bounds}. {hedged(neighbors, "Those two")} first differ at letter {at + 1}"
  if at == spot.column { return "{clue}." }
  if at > spot.column {
    return "{clue}, and until then page {spot.row + 1} has to match them both."
  }

  // Past that letter only one neighbor can still be pressing, and it's the one that begins alike.
  nearer = neighbors[if all.any(it => it.is_spare and it.fit == :too_early) { 0 } else { 1 }]
  "{clue}, but page {spot.row + 1} has to begin like page {nearer.row + 1}."
}

fn room_left(all: [Ruling], spot: Spot) -> Text {
  fitting = all.filter(ruling => ruling.fit == :fits).map(ruling => Char(ruling.letter))
  room = match fitting {
    [] => return "That leaves no room at letter {spot.column + 1}."
    [only] => "{only}"
    ['A', .., last] => "{last} or earlier"
    [first, .., 'Z'] => "{first} or later"
    [first, .., last] => "from {first} to {last}"
  }

  "So letter {spot.column + 1} must be {room}."
}

fn turned_away(all: [Ruling]) -> Text {
  var clauses = List<Text>()
  for (fit, fault) in [(Fit.too_early, "too early"), (Fit.too_late, "too late")] {
    letters = all.filter(it => it.is_spare and it.fit == fit).map(it => "{Char(it.letter)}")
    match letters {
      [] => continue
      [only] => clauses.push("{only} is {fault}")
      else => clauses.push("{listed(letters)} are {fault}")
    }
  }

  "Of the spares, {clauses.join(" and ")}"
}

// Such as "A, B and C".
fn listed(items: [Text]) -> Text {
  if items.size < 2 { return items.join("") }
  "{items[..items.size - 1].join(", ")} and {items[items.size - 1]}"
}
