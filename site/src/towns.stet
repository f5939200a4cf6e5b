// The invented towns on the books' covers, which play no part in the puzzle.
import ./puzzles/catalog { PuzzleId }
import ./rules/board { Book }

const red_towns: List<Text> = ["Upper Quill", "Inkham", "Blotwell", "Great Serif", "Dialbury", "Ringford", "Port Index"]
const blue_towns: List<Text> = ["Nether Nib", "Smudgeby", "Foliomere", "Little Margin", "Bellwick"]

pub fn town(id: PuzzleId, book: Book) -> Text {
  towns = if book == :red { red_towns } else { blue_towns }
  towns[(id.number - 1 + 2 * Int(id.level)) % towns.size]
}
