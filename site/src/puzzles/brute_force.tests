// Counts a puzzle's answers by trying everything. It shares no code with the rules that it checks.

// `pools` has each column's unused letters, and `lasts` has the latest heading of each book.
data Search { rows: List<List<u8>>, pools: List<List<u8>>, lasts: List<List<u8>> }

// Counts the answers that have the top row in the first book.
pub fn count_answers(line: Str) -> Int {
  rows = line.words().list().map(word => word.bytes.list())
  pools =
    List.filled_by(rows[0].size, at => rows.map(row => row[at]).filter(letter => letter >= 'a'))
  var search = Search { rows, pools, lasts: [[], []] }
  var word = List<u8>()
  search.spell(0, 0, edit word)
}

// Counts the ways to go on from the start of a row's heading, with that row in this book.
fn Search.spell(edit self, row: Int, book: Int, edit word: List<u8>) -> Int {
  if word[..] < @lasts[book].first_items(word.size) { return 0 }
  at = word.size
  if at == @pools.size { return @finish(row, book, word) }

  is_smudged = @rows[row][at] >= 'a'
  choices = if is_smudged { Set.of(@pools[at]) } else { Set.of([@rows[row][at]]) }
  var count = 0
  for letter in choices {
    if is_smudged {
      @pools[at].remove(@pools[at].find(letter) else panic("it came from there"))
    }

    word.push(letter.upper_ascii())
    count += @spell(row, book, edit word)
    word.pop()
    if is_smudged { @pools[at].push(letter) }
  }

  count
}

fn Search.finish(edit self, row: Int, book: Int, word: [u8]) -> Int {
  if word == @lasts[book] { return 0 }
  if row + 1 == @rows.size { return 1 }
  earlier = replace(edit @lasts[book], word.list())
  var next = List<u8>()
  count = @spell(row + 1, 0, edit next) + @spell(row + 1, 1, edit next)
  @lasts[book] = earlier
  count
}

expect count_answers("DOG COG BOG") == 0
expect count_answers("DoG BaT BED FIG BIN") == 1
expect count_answers("BAT DOG") == 2
expect count_answers("DaG BoT") == 2
expect count_answers("BAT BAT") == 1
