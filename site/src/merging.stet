// Joins what two tabs have saved.
part of progress

// Joins another tab's save with this tab's changes, which are how `ours` differs from `base`.
pub fn merge(base: Progress, ours: Progress, theirs: Progress) -> Progress {
  // A puzzle that only one tab has changed is as that tab has it.
  claim every id: PuzzleId {
    if ours.attempt(id) == base.attempt(id) { result.attempt(id) == theirs.attempt(id) }
  }

  claim every id: PuzzleId {
    if theirs.attempt(id) == base.attempt(id) { result.attempt(id) == ours.attempt(id) }
  }

  // The marks that the other tab has saved win, and its notes and trial with them.
  claim every id: PuzzleId {
    if theirs.attempts.get(id.slug()) is some(saved) and saved != base.attempt(id) {
      result.attempt(id).pages == saved.pages
        and result.attempt(id).notes == saved.notes
        and result.attempt(id).trial == saved.trial
    }
  }

  // They keep their hints too, even if this tab has started over.
  claim every id: PuzzleId {
    if theirs.attempts.get(id.slug()) is some(saved) and saved != base.attempt(id) {
      result.attempt(id).hints >= saved.hints
    }
  }

  // Neither tab loses a result that it has earned, or is let off a hint that it has taken.
  claim every id: PuzzleId {
    keeps_gains(result.attempt(id), base.attempt(id), ours.attempt(id))
  }

  claim every id: PuzzleId {
    keeps_gains(result.attempt(id), base.attempt(id), theirs.attempt(id))
  }

  var merged = copy theirs
  slugs = ours.attempts.keys() + base.attempts.keys()
  for at, slug in slugs {
    invariant every other: Text {
      merged.entry(other)
        == if slugs[..at].has(other) {
          settle(other, base, ours, theirs)
        } else {
          theirs.entry(other)
        }
    }

    settled = settle(slug, base, ours, theirs)
    if settled != theirs.entry(slug) { merged.attempts[slug] = settled }
  }

  merged
}

// Whether the joined record has what one tab gained between `before` and `after`.
spec fn keeps_gains(joined: Attempt, before: Attempt, after: Attempt) -> Bool {
  (if Int(after.best) > Int(before.best) { Int(joined.best) >= Int(after.best) })
    and (if after.hints > before.hints { joined.hints >= after.hints })
}

fn settle(slug: Str, base: Progress, ours: Progress, theirs: Progress) -> Attempt {
  (was, own, saved) = (base.entry(slug), ours.entry(slug), theirs.entry(slug))
  if own == was { return saved }

  // No save removes an entry, so one that has gone was cleared or damaged.
  if saved == was or not theirs.attempts.has(slug) { return own }
  hints = if own.hints == was.hints { saved.hints } else { max(own.hints, saved.hints) }
  Attempt { ..saved, hints, best: better(own.best, saved.best) }
}
