// Reads saved text, which may have been damaged.
part of progress

// `is_damaged` says that some of the text couldn't be read.
pub data Salvage { progress: Progress, is_damaged: Bool }

// Damaged text is searched for each puzzle's entry by itself, since even a stray quote in one would
// make the whole unreadable as JSON. `older` stands in for the entries that it has no trace of.
pub fn salvage(text: Str, older: Str = "") -> Salvage {
  if read_whole(text) is some(progress) { return Salvage { progress, is_damaged: false } }

  var progress = Progress { latest: latest_in(text) else latest_in(older) else "" }
  for id in Level.all.flat_map(puzzles_of) {
    source = if values_named(id.slug(), text).is_empty() { older } else { text }
    found = entry_in(source, id) else continue
    progress.attempts[id.slug()] = attempt_of(found.restore(id.start()), found.hints, found.best)
  }

  Salvage { progress, is_damaged: true }
}

fn read_whole(text: Str) -> Progress? {
  progress = try json.try_decode<Progress>(text)

  // That passes over a misspelled name. json.decode_saved wouldn't, but adds 14 KB to the download.
  kept = Set.of(quoted_in(json.encode(progress)))
  if not quoted_in(text).all(it => kept.has(it)) { return none }
  if progress.latest != "" and PuzzleId.parse(progress.latest) is none { return none }
  for slug, attempt in progress.attempts {
    id = try PuzzleId.parse(slug)
    if id.slug() != slug or not attempt.fits(id.start()) { return none }
  }

  progress
}

fn quoted_in(text: Str) -> List<Text> {
  pieces = text.split('"').list()
  List.filled_by(pieces.size / 2, at => Text(pieces[2 * at + 1]))
}

// The rest of the text, from each place where this name is given a value.
fn values_named(name: Str, text: Str) -> List<Text> {
  text.split_text("\"{name}\"").list()[1..].filter_map(it => Text(try it.trim().strip_prefix(":")))
}

// An entry has no braces inside it. Damage can give another entry this one's name, and then the one
// that has more to lose is taken.
fn entry_in(text: Str, id: PuzzleId) -> Attempt? {
  values_named(id.slug(), text)
    .filter_map(rest => json.try_decode<Attempt>(rest.cut('}').0 + "}"))
    .max_by(it => (it.fits(id.start()), it.pages.size, Int(it.best), it.hints))
}

fn latest_in(text: Str) -> Text? {
  rest = try values_named("latest", text).first()
  (try PuzzleId.parse(try json.try_decode<Text>(rest.cut(',').0))).slug()
}
