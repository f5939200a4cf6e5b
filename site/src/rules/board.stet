// The grid as the player has it, the moves that change it, and what it means to have solved it.
import ./answers { is_marked_alike }
import ./column { Cell, Column, Letter }
import ./squeeze { first_difference }

pub type Book = red | blue

pub fn Book.other(self) -> Book {
  if self == :red { :blue } else { :red }
}

pub data Spot { row: Size, column: Size }

pub type Move =
  | file(row: Size, book: Book)
  | unfile(row: Size)
  | write(spot: Spot, letter: Letter)
  | erase(spot: Spot)

pub fn Move.row(self) -> Size {
  match self {
    :file(row, _) | :unfile(row) => row
    :write(spot, _) | :erase(spot) => spot.row
  }
}

pub fn Move.writes_in(self, spot: Spot) -> Bool { self is :write(target, _) and target == spot }

// `books` says which book each row has been filed in, if any.
pub type Board { pub readonly columns: List<Column>, pub readonly books: List<Book?> }
  claim every column in @columns { column.cells.size == @books.size }

// Reads headings such as "BAlDeR", in which the small letters are the smudged ones. Returns none
// unless they're all letters, and all of one length.
pub fn Board.parse(headings: [Text]) -> Board? {
  claim if result is some(board) { board.has_no_marks() }

  width = (try headings.first()).size
  if headings.any(heading => heading.size != width) { return none }

  var columns = List<Column>()
  for at in 0..width {
    var letters = List<(Letter, Bool)>()
    for heading in headings {
      letters.push((try Letter.of(heading[at].upper_ascii()), heading[at] is 'a'..='z'))
    }

    columns.push(Column(letters))
  }

  Board { columns, books: List.filled(headings.size, none) }
}

pub fn Board.height(self) -> Size { @books.size }

pub fn Board.width(self) -> Size { @columns.size }

pub fn Board.contains(self, spot: Spot) -> Bool { spot.row < @height() and spot.column < @width() }

pub fn Board.cell(self, spot: Spot) -> Cell {
  require @contains(spot)

  @columns[spot.column].cells[spot.row]
}

// A row's letters, with a question mark for each smudge.
pub fn Board.heading(self, row: Size) -> List<u8> {
  require row < @height()
  claim result.size == @columns.size
  claim every at, column in @columns { result[at] == reading_of(column.cells[row]) }

  @columns.map(column => column.cells[row].letter() else '?')
}

// The claims read a cell for themselves, so that a slip in the code's reading can't hide in both.
pub spec fn reading_of(cell: Cell) -> u8 {
  match cell {
    :printed(letter) => letter
    :written(letter) => letter
    :smudged => '?'
  }
}

// The rows that are filed in a book, from the top down.
pub fn Board.rows_of(self, book: Book) -> List<Size> {
  var rows = List<Size>()
  for row, filed in @books {
    if filed == book { rows.push(row) }
  }

  rows
}

pub spec fn Board.has_no_marks(self) -> Bool {
  (every book in @books { book is none }) and every column in @columns {
    every cell in column.cells { cell is not :written(_) }
  }
}

pub fn Board.is_untouched(self) -> Bool {
  @books.all(book => book is none)
    and @columns.all(column => column.spare.size == column.listed.size)
}

// The same board with the colors exchanged. Only proofs use this.
pub spec fn Board.mirrored(self) -> Board {
  Board { columns: @columns, books: @books.map(filed => filed.map(book => book.other())) }
}

pub fn Board.has_same_marks_as(self, other: Board) -> Bool {
  claim result == is_marked_alike(self, other)

  @books == other.books and @columns.map(it => it.cells) == other.columns.map(it => it.cells)
}

// Returns false for a move that can't be made.
pub fn Board.play(edit self, move: Move) -> ignorable Bool {
  claim result == (old self).allows(move)
  claim if result { @follows(old self, move) } else { identical(self, old self) }

  // No move changes the puzzle itself.
  claim @is_same_puzzle_as(old self)

  match move {
    :file(row, book) if row < @height() => @books[row] = book
    :unfile(row) if row < @height() => @books[row] = none
    :write(spot, letter) if @contains(spot) => return @columns[spot.column].write(spot.row, letter)
    :erase(spot) if @contains(spot) => return @columns[spot.column].erase(spot.row)
    else => return false
  }

  true
}

// Any page can be filed or taken out. A letter can go wherever none is printed, so long as its
// column lists more copies of it than have been written, and only a written one can be rubbed out.
pub spec fn Board.allows(self, move: Move) -> Bool {
  match move {
    :file(row, _) | :unfile(row) => row < @books.size
    :erase(spot) => @has_cell(spot) and @columns[spot.column].cells[spot.row] is :written(_)
    :write(spot, letter) => {
      if not @has_cell(spot) { return false }
      column = @columns[spot.column]
      column.cells[spot.row] is not :printed(_)
        and column.cells.count_of(:written(letter)) < column.listed.count_of(letter)
    }
  }
}

spec fn Board.has_cell(self, spot: Spot) -> Bool {
  spot.row < @books.size and spot.column < @columns.size
}

// Whether this is the earlier board with the move's one mark changed, and every other left alone.
pub spec fn Board.follows(self, earlier: Board, move: Move) -> Bool {
  @books.size == earlier.books.size
    and @columns.size == earlier.columns.size
    and (every row, book in @books { book == book_after(move, row, earlier.books[row]) })
    and every at, column in @columns {
      every row, cell in column.cells {
        cell == cell_after(move, Spot { row, column: at }, earlier.columns[at].cells[row])
      }
    }
}

spec fn book_after(move: Move, row: Size, before: Book?) -> Book? {
  match move {
    :file(target, book) if target == row => book
    :unfile(target) if target == row => none
    else => before
  }
}

spec fn cell_after(move: Move, spot: Spot, before: Cell) -> Cell {
  match move {
    :write(target, letter) if target == spot => :written(letter)
    :erase(target) if target == spot => :smudged
    else => before
  }
}

// Whether two boards have the same printed letters, and the same letters listed below them.
pub fn Board.is_same_puzzle_as(self, other: Board) -> Bool {
  @height() == other.height() and @width() == other.width() and every at, column in @columns {
    column.listed == other.columns[at].listed and every row, cell in column.cells {
      theirs = other.columns[at].cells[row]
      cell == theirs or (cell is not :printed(_) and theirs is not :printed(_))
    }
  }
}

// Every row is in a book, every column uses exactly its listed letters, and within a book each
// heading comes strictly after all of those above it.
pub spec fn Board.keeps_the_rules(self) -> Bool {
  (every book in @books { book is not none })
    and (every column in @columns { column.is_restored() })
    and every lower in 0..@height() {
      every upper in 0..lower {
        @books[upper] != @books[lower] or @heading(upper) < @heading(lower)
      }
    }
}

pub fn Board.is_solved(self) -> Bool {
  claim result == @keeps_the_rules()

  if @books.has(none) or not @columns.all(column => column.is_restored()) { return false }
  for lower in 0..@height() {
    for upper in 0..lower {
      if @books[upper] == @books[lower] and @heading(upper) >= @heading(lower) { return false }
    }
  }

  true
}

// Whether two rows have the same letters as far as this column, where the upper's is earlier.
spec fn Board.wins_at(self, upper: Size, lower: Size, at: Size) -> Bool {
  require upper < @books.size, lower < @books.size, at < @columns.size

  reading_of(@columns[at].cells[upper]) < reading_of(@columns[at].cells[lower])
    and every column in @columns[..at] {
      reading_of(column.cells[upper]) == reading_of(column.cells[lower])
    }
}

// The order that `keeps_the_rules` and `is_solved` both rely on is a dictionary's, cell by cell.
pub proof fn headings_are_in_dictionary_order(board: Board, upper: Size, lower: Size) {
  require upper < board.books.size, lower < board.books.size
  claim (board.heading(upper) < board.heading(lower))
    == any at in 0..board.columns.size { board.wins_at(upper, lower, at) }

  (first, second) = (board.heading(upper), board.heading(lower))
  prove every at in 0..board.columns.size {
    if board.wins_at(upper, lower, at) { first < second }
  } by {
    prove first[..at] == second[..at]
    less_past(first, second, at)
  }

  if first_difference(first, second) is some(at) and first < second {
    less_past(first, second, at)
    prove board.wins_at(upper, lower, at)
  }
}
