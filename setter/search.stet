// Finds a good puzzle by simulated annealing. Smudging letters at random gives dull ones, in which
// half the steps only use up a column's last letter.
import random { Rng }
import /site/src/rules/level { Level }
import ./judge { score }
import ./names { blend, invent, is_polite }

// At first a change that loses this many points is kept about a third of the time.
const first_temperature = 5.0

data Row { name: List<u8>, smudges: List<Bool> }

fn Row.heading(self) -> Text {
  var heading = ""
  for at, letter in @name {
    heading.push_char(Char(if @smudges[at] { letter.lower_ascii() } else { letter }))
  }

  heading
}

fn score_rows(rows: [Row], level: Level) -> Int? {
  if not rows.all(row => is_polite(row.name)) { return none }
  if Set.of(rows.map(row => row.name)).size < rows.size { return none }
  score(rows.map(row => row.heading()), level)
}

// Two books of related names, shuffled together, with nothing smudged yet.
fn shuffled_books(edit rng: Rng, level: Level) -> List<Row> {
  family = List.filled_by(3, _ => invent(edit rng, level.width))
  var books = List.filled_by(2, _ => {
    names = List.filled_by(level.height / 2, _ => {
      concat([family[rng.below(3)][..1], invent(edit rng, level.width)[1..]])
    })

    names.sorted()
  })

  var order = List.filled_by(level.height, at => at % 2)
  rng.shuffle(edit order)
  order.map(book => Row { name: books[book].remove(0), smudges: List.filled(level.width, false) })
}

fn change(edit rng: Rng, edit rows: List<Row>, level: Level) {
  (row, other) = (rng.below(rows.size), rng.below(rows.size))
  column = rng.below(level.width)
  match rng.below(10) {
    0..=2 => rows[row].smudges[column] = not rows[row].smudges[column]
    3 => rows.swap(row, min(row + 1, rows.size - 1))
    4..=5 => rows[row].name = blend(edit rng, rows[row].name, rows[other].name)
    else => {
      fresh = invent(edit rng, level.width)
      rows[row].name = blend(edit rng, rows[row].name, fresh)
    }
  }
}

// Returns the best headings that it came across in this many tries.
pub fn search(level: Level, seed: Int, tries: Int) -> List<Text> {
  var rng = random.stream(Int(level), seed)
  var rows = shuffled_books(edit rng, level)
  while score_rows(rows, level) is none { rows = shuffled_books(edit rng, level) }

  var points = score_rows(rows, level) else panic("the loop above found a score")
  var best = copy rows, best_points = points
  for attempt in 0..tries {
    var draft = copy rows
    for _ in 0..rng.between(1, 2) { change(edit rng, edit draft, level) }
    draft_points = score_rows(draft, level) else continue

    temperature = first_temperature * F64(tries - attempt) / F64(tries)
    if not rng.chance((F64(draft_points - points) / temperature).exp()) { continue }
    rows = draft
    points = draft_points
    if points > best_points {
      best = copy rows
      best_points = points
    }
  }

  best.map(row => row.heading())
}
