// The invented towns and phone numbers, which play no part in the puzzle.
import ./puzzles/catalog { PuzzleId }
import ./rules/board { Book }

const red_towns: List<Text> = [
  "Upper Quill", "Inkham", "Blotwell", "Great Serif", "Dialbury", "Ringford", "Port Index",
]

const blue_towns: List<Text> = ["Nether Nib", "Smudgeby", "Foliomere", "Little Margin", "Bellwick"]

pub fn town(id: PuzzleId, book: Book) -> Text {
  towns = if book == :red { red_towns } else { blue_towns }
  towns[(id.number - 1 + 2 * Int(id.level)) % towns.size]
}

// Numbers from 555-0100 to 555-0199 are set aside for fiction.
pub fn phone_number(id: PuzzleId, row: Size) -> Text {
  "555-01{((37 * row + 11 * id.number + 29 * Int(id.level)) % 100).zero_pad(2)}"
}
