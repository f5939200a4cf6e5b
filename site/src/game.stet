// The puzzle that's open, and the marks that the player has made on it.
import ./puzzles/catalog { first_puzzle }

pub var id = first_puzzle
pub live puzzle = @id.load()
pub live board = @puzzle.start
