// A player who takes nothing on trust. They read a hint a sentence at a time, and check each one
// against the picture, the board and its answer. This shares no reasoning with the hints.
import ../rules/board { Board, Book, Move, Spot }
import ../rules/squeeze { Fit }
import ./lineup { Glyph, Line }
import ./wording { Explanation, captions }

// A sentence with # for each number, @ for each letter, % for each book and $ for each spelling,
// and what stood there. The numbers count from 0.
data Sentence {
  shape: Text,
  numbers: List<Int>,
  letters: List<u8>,
  books: List<Book>,
  spellings: List<Text>,
}

fn read_sentence(text: Str) -> Sentence {
  var shape = List<Text>(), numbers = List<Int>(), letters = List<u8>(), books = List<Book>()
  var spellings = List<Text>()
  for word in text.replace(",", "").replace("A book", "a book").words() {
    if word.to_int() is some(number) {
      shape.push("#")
      numbers.push(number - 1)
    } else if word.size == 1 and word[0] is 'A'..='Z' {
      shape.push("@")
      letters.push(word[0])
    } else if word.bytes.all(it => it is 'A'..='Z') {
      shape.push("$")
      spellings.push(word)
    } else if Book.from_name(word) is some(book) {
      shape.push("%")
      books.push(book)
    } else {
      shape.push(word)
    }
  }

  Sentence { shape: shape.join(" "), numbers, letters, books, spellings }
}

// What a line allows at the earliest, with `tried` in place of its question mark.
fn earliest(line: Line, tried: u8 = 'A') -> List<u8> {
  line.glyphs.map(glyph => match glyph {
    :known(letter) | :at_least(letter) | :between(letter, _) => letter
    :at_most(_) | :unknown => 'A'
    :asked => tried
  })
}

fn latest(line: Line, tried: u8 = 'Z') -> List<u8> {
  line.glyphs.map(glyph => match glyph {
    :known(letter) | :at_most(letter) | :between(_, letter) => letter
    :at_least(_) | :unknown => 'Z'
    :asked => tried
  })
}

// How many letters two spellings begin with in common.
fn shared(first: [u8], second: [u8]) -> Int {
  var count = 0
  while count < first.size and first[count] == second[count] { count += 1 }
  count
}

data Skeptic { board: Board, answer: Board, move: Move, lines: List<Line>, position: Size? }

// `answer` is any way to finish the board, and `move` is what the hint offers.
pub fn check_explanation(board: Board, answer: Board, move: Move, explanation: Explanation) {
  skeptic = Skeptic {
    board,
    answer,
    move,
    lines: explanation.lineup?.lines else [],
    position: explanation.lineup?.position,
  }

  for line in skeptic.lines { skeptic.check_line(line) }
  if explanation.lineup is some(lineup) { skeptic.check_captions(captions(lineup)) }
  for ruling in explanation.rulings {
    expect ruling.fit == skeptic.fit(ruling.letter)
    expect ruling.is_spare == skeptic.spares().has(ruling.letter)

    // A spare letter that matches a neighbor's, and is turned away all the same, needs a word.
    if ruling.is_spare and skeptic.contest(ruling.fit, ruling.letter) is some((upper, lower)) {
      has_footnote =
        explanation.footnotes().any(it => it.starts_with("With {Char(ruling.letter)}, "))
      expect has_footnote == (shared(upper, lower) > skeptic.asked_column())
    }
  }

  if skeptic.lines.any(line => line.glyphs.has(:asked)) {
    expect explanation.clue.contains(
      "letter {skeptic.asked_column() + 1} of page {move.row() + 1}."
    )
  }

  for text in [explanation.title, explanation.clue, explanation.verdict] + explanation.footnotes() {
    for part in text.split('.') {
      if not part.is_blank() { skeptic.check_sentence(read_sentence(part.trim_suffix("?"))) }
    }
  }
}

fn Skeptic.check_line(self, line: Line) {
  expect line.glyphs.size == @board.width()
  for column, glyph in line.glyphs {
    expect (glyph is :known(_)) == (@board.cell(Spot { row: line.row, column }) != :smudged)
    expect earliest(line)[column] <= @answer.heading(line.row)[column] <= latest(line)[column]
    spare = @board.columns[column].spare
    if glyph is :at_least(letter) | :between(letter, _) { expect spare.min() == letter }
    if glyph is :at_most(letter) | :between(_, letter) { expect spare.max() == letter }
  }
}

// The captions alone are enough to draw every dotted letter, and no other.
fn Skeptic.check_captions(self, sentences: [Text]) {
  var told = Map<Spot, Glyph>()
  for text in sentences {
    Sentence { shape, numbers, letters, .. } =
      read_sentence(text.replace("’s", "").replace("–", " "))
    expect shape.starts_with("Page # dotted @") and shape.ends_with("# can be.")
    rank = (shape.cut_text(" the ").1 else "").cut_text(" spare").0
    for at, column in numbers[1..] {
      told[Spot { row: numbers[0], column }] = match rank {
        "earliest" => :at_least(letters[at])
        "latest" => :at_most(letters[at])
        "only" => :between(letters[at], letters[at])
        "earliest and the latest" => :between(letters[2 * at], letters[2 * at + 1])
        else => panic("the skeptic can't read: {shape}")
      }
    }
  }

  for line in @lines {
    for column, glyph in line.glyphs {
      if glyph is :known(_) | :unknown | :asked { continue }
      expect told.swap_remove(Spot { row: line.row, column }) == glyph
    }
  }

  expect told.size == 0
}

fn Skeptic.own_line(self) -> read Line {
  @lines.first_where(line => line.row == @move.row()) else panic("the page isn't shown")
}

fn Skeptic.above(self) -> read Line? { @lines.first_where(line => line.row < @move.row()) }

fn Skeptic.below(self) -> read Line? { @lines.first_where(line => line.row > @move.row()) }

fn Skeptic.asked_column(self) -> Size {
  @own_line().glyphs.find(:asked) else panic("no smudge is asked about")
}

fn Skeptic.spares(self) -> List<u8> { @board.columns[@asked_column()].spare.map(it => u8(it)) }

// The upper line at its earliest and the lower at its latest, as they're set against each other.
fn Skeptic.contest(self, fit: Fit, tried: u8) -> (List<u8>, List<u8>)? {
  match fit {
    :too_early => (earliest(try @above()), latest(@own_line(), tried))
    :too_late => (earliest(@own_line(), tried), latest(try @below()))
    :fits => none
  }
}

// How a letter fares in place of the question mark, by the picture alone.
fn Skeptic.fit(self, tried: u8) -> Fit {
  for fit in [Fit.too_early, :too_late] {
    if @contest(fit, tried) is some((upper, lower)) and upper >= lower { return fit }
  }

  :fits
}

fn Skeptic.room(self) -> List<u8> { letters_from('A', 'Z').filter(it => @fit(it) == :fits) }

fn letters_from(first: u8, last: u8) -> List<u8> {
  List.filled_by(last - first + 1, at => first + u8(at))
}

fn Skeptic.check_sentence(self, sentence: Sentence) {
  Sentence { shape, numbers, letters, books, .. } = sentence
  row = @move.row()
  if shape.contains("that page has to come") or shape.contains("it would have to come") {
    return @check_neighbors(sentence)
  }

  if shape.contains("first differ at letter #") { return @check_difference(sentence) }
  if shape.starts_with("With @ page # would") { return @check_tie(sentence) }
  if shape.starts_with("Of the spares") { return @check_spares(sentence) }
  if shape.starts_with("So letter # must be") { expect numbers == [@asked_column()] }
  match shape {
    "Which book has page #" => expect @move is :file(_, _) and numbers == [row]
    "@ squeeze on page #" =>
      expect numbers == [row] and @move is :write(spot, _) and spot.column == @asked_column()
    "You need letter # of page #" | "Try the spares for letter # of page #" => {
      expect numbers == [@asked_column(), row]
      expect shape.starts_with("You need") == (@move is :write(_, _))
    }
    "Compare pages # and #" =>
      expect numbers == @lines.map(line => Int(line.row)) and numbers[0] < numbers[1]
    "They don’t differ at all" | "Using the dotted letters they don’t differ at all" => {
      expect @position is none and earliest(@lines[0]) == latest(@lines[1])
      @check_hedge(shape, @board.width())
    }
    "They’re out of order so they can’t share a book"
      | "Whichever spares they get they’re out of order so they can’t share a book" =>
        expect earliest(@lines[0]) > latest(@lines[1])
    "a book can’t repeat a heading so they can’t share a book"
      | "Whichever spares they get they’re the same or out of order so they can’t share a book" =>
        expect earliest(@lines[0]) == latest(@lines[1])
    "Page # is % which makes page # %" => {
      expect numbers.sorted() == @lines.map(line => Int(line.row)) and books[0] != books[1]
      expect @board.books[numbers[0]] == books[0] and @move == :file(numbers[1], books[1])
    }
    "So letter # must be @" => expect @room() == letters
    "So letter # must be @ or earlier" => expect @room() == letters_from('A', letters[0])
    "So letter # must be @ or later" => expect @room() == letters_from(letters[0], 'Z')
    "So letter # must be from @ to @" => expect @room() == letters_from(letters[0], letters[1])
    "That leaves no room at letter #" => expect @room().is_empty() and numbers == [@asked_column()]
    "Nothing else left" => expect @move is :write(_, _)
    "Look at what’s still spare below column #" =>
      expect @move is :write(spot, _) and numbers == [spot.column]
    "There’s only @ so that goes on page #" => {
      :write(spot, letter) = @move else panic("no letter is offered")
      expect letters == [letter] and numbers == [row]
      expect @board.columns[spot.column].spare.all(it => it == letter)
    }
    else => panic("the skeptic can't read: {shape}")
  }
}

// The pages that are named are the ones that are shown, and they're in the book that's named.
fn Skeptic.check_neighbors(self, sentence: Sentence) {
  (book, row) = (sentence.books[0], @move.row())
  expect @board.books[row] == if sentence.shape.starts_with("In the % book") { book } else { none }
  if @move is :file(_, other) { expect other != book }

  expect sentence.numbers == @lines.map(line => Int(line.row)).filter(it => it != row)
  expect sentence.numbers.all(it => @board.books[it] == book)
  expect sentence.shape.contains("come after page #") == (@above() is not none)
  expect sentence.shape.ends_with("before page #") == (@below() is not none)
}

fn Skeptic.check_difference(self, sentence: Sentence) {
  (shape, at, row) = (sentence.shape, sentence.numbers[0], @move.row())
  (upper, lower) = (@lines[0], @lines[@lines.size - 1])
  expect @position == at
  if shape == "The two can first differ at letter #" {
    expect @lines.size == 2
      and at == @asked_column()
      and shared(earliest(upper), latest(lower)) >= at
    return
  }

  expect shared(earliest(upper), latest(lower)) == at
  for line in [upper, lower] { expect not line.glyphs[..=at].has(:unknown) }
  @check_hedge(shape, at)

  match shape.cut_text("first differ at letter #").1 else "" {
    "" => expect @lines.size == 2 or at == @asked_column()
    " and until then page # has to match them both" =>
      expect sentence.numbers[1] == row and at > @asked_column()
    " but page # has to begin like page #" => {
      (model, column) = (sentence.numbers[2], @asked_column())
      expect sentence.numbers[1] == row and at < column and [upper.row, lower.row].has(model)
      expect shared(@answer.heading(row), @answer.heading(model)) >= column
    }
    else => panic("the skeptic can't read: {shape}")
  }
}

// Unless it's said of the dotted letters, what two headings share has to be so of the real ones.
fn Skeptic.check_hedge(self, shape: Str, count: Int) {
  (upper, lower) = (@lines[0], @lines[@lines.size - 1])
  if shape.starts_with("Using the dotted letters") {
    expect (upper.glyphs + lower.glyphs).any(it => it is :at_least(_) | :at_most(_))
  } else {
    expect shared(@answer.heading(upper.row), @answer.heading(lower.row)) == count
  }
}

// Every way that a page could begin, with `tried` in the smudge that's asked about.
fn Skeptic.openings(self, row: Size, count: Size, tried: u8) -> List<Text> {
  var found: List<Text> = [""]
  for at, column in @board.columns[..count] {
    var choices = column.spare.map(it => u8(it))
    if column.cells[row].letter() is some(letter) { choices = [letter] }
    if row == @move.row() and at == @asked_column() { choices = [tried] }
    found = found.flat_map(start => choices.map(letter => "{start}{Char(letter)}"))
  }

  Set.of(found).keys().sorted()
}

// A tie names the page that turns its letter away, and both spellings are the furthest that the
// spares allow. They're what the picture shows, and they're long enough to show the fault.
fn Skeptic.check_tie(self, sentence: Sentence) {
  (tried, own, theirs) = (sentence.letters[0], sentence.spellings[0], sentence.spellings[1])
  (upper, lower) = @contest(@fit(tried), tried) else panic("it isn't turned away")
  is_early = @fit(tried) == :too_early
  row = (if is_early { @above() } else { @below() })?.row else panic("no page is there")
  expect sentence.numbers == [@move.row(), row]
  expect own.size == min(shared(upper, lower) + 1, @board.width()) and theirs.size >= own.size

  (owns, others) = (@openings(@move.row(), own.size, tried), @openings(row, theirs.size, tried))
  if is_early {
    expect owns.last() == own and others.first() == theirs
    expect lower.starts_with(own) and upper.starts_with(theirs)
  } else {
    expect owns.first() == own and others.last() == theirs
    expect upper.starts_with(own) and lower.starts_with(theirs)
  }

  (cause, some(rest)) = sentence.shape.cut_text(" and so ") else panic("it doesn't say why")
  (fault, some(neighbor)) = rest.cut_text(" page # ") else panic("it names no page")
  expect cause.contains("begin") == (own.size < @board.width())
  expect neighbor.contains("begins") == (theirs.size < @board.width())
  for (phrase, choices, is_latest) in [
    (cause, owns.size, is_early),
    (neighbor, others.size, not is_early),
  ] {
    expect phrase.ends_with(
      if choices == 1 { "$" } else if is_latest { "$ or earlier" } else { "$ or later" }
    )
  }

  expect fault.starts_with("repeat") == (own == theirs)
  expect fault.ends_with(
    if owns == others { "repeat" } else if is_early { "come before" } else { "come after" }
  )
}

// Every spare letter is accounted for, and what's left is the move that's offered.
fn Skeptic.check_spares(self, sentence: Sentence) {
  var named = List<u8>(), waiting = List<u8>()
  for word in sentence.shape.words() {
    if word == "@" { waiting.push(sentence.letters[named.size + waiting.size]) }
    if word == "early" or word == "late" {
      expect waiting.all(it => @fit(it).name == "too_{word}")
      named.append(replace(edit waiting, []))
    }
  }

  expect Set.of(named + waiting) == Set.of(@spares())
  if @move is :write(_, letter) {
    expect sentence.shape.ends_with("which leaves @")
      and waiting == [letter]
      and @fit(letter) == :fits
  } else {
    expect sentence.shape.ends_with("so page # is %") and waiting.is_empty()
    expect @move == :file(sentence.numbers[0], sentence.books[0])
  }
}
