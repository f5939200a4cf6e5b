// Keeps the progress in the browser. A storage.slot won't do, since one that has failed to save
// neither takes in another tab's save nor saves over it.
import json
import ./notices
import ./progress { Progress, Salvage, merge, salvage }
import ./sitting { Sitting }

pub const key = "progress"

// What storage held when this tab last read or wrote it, and what could be made of that.
var stored_text = newest_text()
var stored = decode(@stored_text)

// That, with any changes that couldn't be saved yet.
pub var progress = @stored.progress

task report_on_opening {
  if @stored.is_damaged { notices.warn_unread() }
}

// :unsent is the one area that outlasts a browser that's killed. The first releases saved in
// :local, which stands in until there's something newer.
fn newest_text() -> Text? { Storage.get(:unsent, key) else Storage.get(:local, key) }

fn decode(text: Str?) -> Salvage {
  salvage(text else `{}`, older: Storage.get(:local, key) else "")
}

// What a crash took from :unsent is put back a moment after the page opens, and nothing says when
// there's none to come. But reading a file waits its turn behind that, even if the file is missing.
// test/killed_browser.py checks that it still does.
pub fn wait_for_recovery() { _ = await Storage.get_file(key) }

// Takes in what another tab has saved. Returns false if there's nothing new.
pub fn read_again() -> Bool {
  text = newest_text()
  if text == @stored_text { return false }
  newest = decode(text)
  if newest.is_damaged { notices.warn_unread() }
  @progress = merge(base: @stored.progress, ours: @progress, theirs: newest.progress)
  @stored_text = text
  @stored = newest
  true
}

// Progress keeps the higher count of hints, unless it's told that the puzzle has been begun again.
pub fn record(sitting: Sitting, has_count_fallen: Bool) {
  if has_count_fallen { @progress.begin_again(sitting.id) }
  @progress.record(sitting.id, sitting.sheet, sitting.hints)
  write()
}

fn write() {
  text = json.encode(@progress)
  if text != @stored_text and not Storage.set(:unsent, key, text) { return notices.warn_unsaved() }

  // Damaged text is kept if there's room, in case someone can mend it by hand.
  if @stored.is_damaged { _ = Storage.set(:unsent, "{key}.unread", @stored_text) }
  @stored_text = text
  @stored = Salvage { progress: @progress, is_damaged: false }
  notices.warn_unsaved.stop()
}
