// Which puzzle an address leads to, and keeping the address on the puzzle that's open.
import router
import ./current
import ./game
import ./notices
import ./puzzles/catalog { PuzzleId, first_puzzle }
import ./saving

// What the address asked for when the page opened.
var asked = router.query("puzzle")

// A reload never changes the puzzle.
tested claim router.query("puzzle") == game.id.slug()

fn named_puzzle() -> PuzzleId? { PuzzleId.parse(try @asked) }

fn latest_puzzle() -> PuzzleId { PuzzleId.parse(saving.progress.latest) else first_puzzle }

pub fn puzzle_to_open() -> PuzzleId { named_puzzle() else latest_puzzle() }

// A bad address is reported last, since its notice names the puzzle that it led to.
task stand_in_for_missing_puzzle {
  if named_puzzle() is not none { return }
  await recover_latest()
  if @asked is not none { notices.say_no_such_puzzle(game.id) }
}

// After a crash, which puzzle was the latest isn't known until a moment after the page opens.
fn recover_latest() {
  await saving.wait_for_recovery()
  current.catch_up()
  latest = latest_puzzle()
  if latest != game.id and not current.has_begun { current.turn_to(latest) }
}

task keep_address {
  restart on game.id, router.url

  if router.query("puzzle") != game.id.slug() { router.replace("?puzzle={game.id.slug()}") }
}
