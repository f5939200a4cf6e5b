// The sizes that puzzles come in. `deepest_list` is the most smudges that one column may have.
pub table Level | title: Str | height: Size | width: Size | deepest_list: Size {
  hamlet        | "Hamlet"   | 6            | 4           | 3
  village       | "Village"  | 8            | 5           | 4
  town          | "Town"     | 10           | 5           | 4
  city          | "City"     | 12           | 6           | 5
}
