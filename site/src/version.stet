// Where play stands, and what Start over, Undo and Redo make of that. The star depends on one thing
// here: marks that hints gave never come back without those hints.
part of sitting

// How play came to a version. `cleared` is how many hints Start over took off the count.
type Arrival = played | started_over(cleared: Size)

type Version { sheet: Worksheet, hints: Size, arrival: Arrival = :played }
  claim if @arrival is :started_over(_) { @sheet.has_nothing_on_it() }

// `start` is the puzzle's board with no marks.
fn Version.start_over(self, start: Board) -> Version {
  proved require start.has_no_marks()

  Version { sheet: Worksheet(start), hints: 0, arrival: :started_over(@hints) }
}

// Undo refunds no hint. If it takes back a Start over, the cleared hints return with their marks.
fn Version.undo_to(self, take earlier: Version) -> Version {
  var hints = @hints
  if @arrival is :started_over(cleared) { hints.add_capped(cleared) }
  Version { ..earlier, hints }
}

// Nor does Redo, unless it starts over again. That goes back to the count that Undo left there and
// not to 0, since further Redos bring back the marks that those hints gave.
fn Version.redo_to(self, take later: Version) -> Version {
  if later.arrival == :played { return Version { ..later, hints: @hints } }

  // No claim can say what a History holds, so it's checked that this doesn't raise the count.
  cleared = Size(@hints - later.hints)
  Version { ..later, arrival: :started_over(cleared) }
}
