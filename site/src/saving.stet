// Keeps the progress in the browser. A storage.slot won't do, since one that has failed to save
// neither takes in another tab's save nor saves over it.
import json
import widgets/toasts
import ./progress { Progress, merge }
import ./puzzles/catalog { PuzzleId }
import ./sitting { Sitting }

pub const key = "progress"

// What storage held when this tab last read or wrote it.
var stored = newest_text()

// That, with any changes that couldn't be saved yet.
pub var progress = decode(@stored)

// :unsent is the one area that outlasts a browser that's killed. The first releases saved in
// :local, which stands in until there's something newer.
fn newest_text() -> Text? { Storage.get(:unsent, key) else Storage.get(:local, key) }

fn decode(text: Str?) -> Progress {
  json.try_decode<Progress>(text else "")
    else json.try_decode<Progress>(Storage.get(:local, key) else "")
    else Progress()
}

// Takes in what another tab has saved. Returns false if there's nothing new.
pub fn read_again() -> Bool {
  newest = newest_text()
  if newest == @stored { return false }
  @progress = merge(base: decode(@stored), ours: @progress, theirs: decode(newest))
  @stored = newest
  true
}

pub fn record(sitting: Sitting) {
  @progress.record(sitting.id, sitting.board, sitting.hints)
  write()
}

pub fn begin_again(id: PuzzleId) {
  @progress.begin_again(id)
  write()
}

fn write() {
  text = json.encode(@progress)
  if text != @stored and not Storage.set(:unsent, key, text) { return warn_unsaved() }
  @stored = text
  warn_unsaved.stop()
}

// Only a toast with a button can be waited for, and so be shown once or taken away.
action warn_unsaved() {
  skip if running

  text = "Your changes couldn't be saved on this device."
  _ = await toasts.show_with_button(text, "OK", kind: :error, duration: 0s)
}
