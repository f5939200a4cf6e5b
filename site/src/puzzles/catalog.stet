// The puzzles that come with the page. The setter wrote the files, which have one to a line.
import ../rules/board { Board }
import ../rules/level { Level }
import ../rules/puzzle { Puzzle }

pub const puzzles_per_level = 24

pub type Number = Int where 1 <= it <= puzzles_per_level

pub data PuzzleId { level: Level, number: Number }

pub const first_puzzle = PuzzleId { level: :hamlet, number: 1 }

const hamlets: Str = embed "hamlet.txt"
const villages: Str = embed "village.txt"
const towns: Str = embed "town.txt"
const cities: Str = embed "city.txt"

table file_of(level: Level) -> Str {
  :hamlet  => hamlets
  :village => villages
  :town    => towns
  :city    => cities
}

fn PuzzleId.line(self) -> Str { file_of(@level).lines()[@number - 1] }

pub fn PuzzleId.load(self) -> Puzzle {
  Puzzle.parse(@line()) else panic("the tests load every puzzle in the catalog")
}

// The board with no marks. This is much quicker than `load`, which solves it.
pub fn PuzzleId.start(self) -> Board {
  Board.parse(@line().words().list().map(word => Text(word)))
    else panic("the tests load every puzzle in the catalog")
}

// The name that a puzzle has in an address and in storage, such as "town-12".
pub fn PuzzleId.slug(self) -> Text { "{@level.name}-{@number}" }

pub fn PuzzleId.parse(slug: Str) -> PuzzleId? {
  (level, some(number)) = slug.cut('-') else return none
  PuzzleId { level: try Level.from_name(level), number: try Number.of(try number.to_int()) }
}

// No two puzzles share an address, or a place in storage.
pub proof fn slugs_are_unique() {
  claim every id: PuzzleId { PuzzleId.parse(id.slug()) == id }
}

pub fn PuzzleId.title(self) -> Text { "{@level.title} {@number}" }

pub fn puzzles_of(level: Level) -> List<PuzzleId> {
  List.filled_by(puzzles_per_level, at => PuzzleId { level, number: at + 1 })
}

// The puzzle after this one, going on to the next level, and from the last back to the first.
pub fn PuzzleId.next(self) -> PuzzleId {
  if Number.of(@number + 1) is some(number) { return PuzzleId { level: @level, number } }
  PuzzleId { level: Level.all[(Int(@level) + 1) % Level.all.size], number: 1 }
}
