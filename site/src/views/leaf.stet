// One page of the pile, which is one row of the grid.
import icons { Icon }
import ../advice
import ../game
import ../hand
import ../keys
import ../rules/board { Book, Spot }
import ../towns { phone_number }
import ./smudge { Smudge }

pub view Leaf(row: Size) {
  live book = game.board.books[row]
  live place_in_book = game.board.books[..row].count(other => other == @book)

  <li
    id="page-{row}"
    class="leaf"
    class.red={@book == :red}
    class.blue={@book == :blue}
    class.apart={game.is_solved}
    class.faded={advice.looks_past(row)}
    style.--row={row}
    style.--place={@place_in_book}
  >
    <BookButton row={row} book={:red}/>
    <span class="folio">{row + 1}</span>
    <span class="entry">
      <span class="letters">
        for column in 0..game.board.width() { <GridCell spot={Spot { row, column }}/> }
      </span>
      if game.is_solved { <span class="phone">{phone_number(game.id, row)}</span> }
    </span>
    if game.sheet.flags_page(row) {
      <span
        id="flag-{row}"
        class="flag"
        role="img"
        aria-label="Page {row + 1}’s book changed in this trial"
      >
        <Icon name={icons.flag}/>
      </span>
    }
    <BookButton row={row} book={:blue}/>
  </li>
}

view BookButton(row: Size, book: Book) {
  <button
    class="plain binding to-{book.name}"
    aria-label="Page {row + 1} in the {book.name} book"
    aria-pressed={game.board.books[row] == book}
    aria-describedby={if game.sheet.flags_page(row) { "flag-{row}" } else { none }}
    on.click={game.toggle_book(row, book)}
  >
    <Icon name={if book == :red { icons.chevrons_left } else { icons.chevrons_right }}/>
  </button>
}

view GridCell(spot: Spot) {
  <span
    class="cell"
    class.decisive={advice.points_at(spot.row, spot.column)}
    class.clashing={game.clashes.any(clash => clash.involves(spot))}
  >
    if game.board.cell(spot) is :printed(letter) {
      {Char(letter)}
    } else {
      <SmudgeButton spot={spot}/>
    }
  </span>
}

view SmudgeButton(spot: Spot) {
  live written = game.board.cell(spot).letter().map(letter => "{Char(letter)}")
  live notes = game.sheet.notes_shown(spot)

  <button
    id="smudge-{spot.row}-{spot.column}"
    class="plain smudge"
    class.written={@written is not none}
    class.noted={not @notes.is_empty()}
    class.inviting={hand.offered_column is some(column) and hand.can_put(column, spot)}
    aria-label={describe(spot)}
    aria-pressed={hand.spot == spot}
    on.click={hand.press_smudge(spot)}
    on.keydown={keys.press_on(spot, event)}
  >
    <Smudge seed={spot.row * 7 + spot.column + 100 * game.id.number}/>
    if @written is some(letter) { <span class="pen" key={letter}>{letter}</span> }
    if not @notes.is_empty() {
      <span class="notes">
        for (letter, is_struck) in @notes key letter {
          <span class="note" class.struck={is_struck}>{Char(letter)}</span>
        }
      </span>
    }
    if game.sheet.flags_smudge(spot) { <span class="flag"><Icon name={icons.flag}/></span> }
  </button>
}

// What a screen reader says of a smudge.
pub fn describe(spot: Spot) -> Text {
  written = game.board.cell(spot).letter().map(letter => "{Char(letter)}")
  var words = "Page {spot.row + 1}, letter {spot.column + 1}: {written else "smudged"}"
  for at, (letter, is_struck) in game.sheet.notes_shown(spot) {
    words.add(if at == 0 { ", noted {Char(letter)}" } else { ", {Char(letter)}" })
    if is_struck { words.add(" (none spare)") }
  }

  if game.sheet.flags_smudge(spot) { words.add(", changed in this trial") }
  words
}
