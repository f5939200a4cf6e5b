// Prints a level's puzzles, one to a line, for site/src/puzzles. README.md says how to run it.
import parallel
import /site/src/puzzles/catalog { puzzles_per_level }
import /site/src/rules/level { Level }
import ./search { search }

const tries = 500_000

fn main() -> u8 {
  level = Level.from_name(Env.args().first() else "") else {
    Log.line("Name a level: {Level.all.map(it => it.name).join(", ")}.")
    return 2
  }

  for headings in parallel.filled_by(puzzles_per_level, at => search(level, at + 1, tries)) {
    Console.print(headings.join(" "))
  }

  0
}
