// Damage to what's saved costs only the puzzle that it's in, and the player is told of it.
import test_tabs { BrowserTab, css }
import ./player { file, open_with, pages_in, says_unread, title }

with test_tabs

const hamlet_1 =
  `{"pages":["rWILI","bLENI","bLENO","rWIVE","rWULE","bLENU"],"hints":0,"best":"unaided"}`

const hamlet_2 =
  `{"pages":["rMUMA","bLANA","rMUNY","rWOVA","bLANI","bLANY"],"hints":0,"best":"unaided"}`

// What's saved for the first few Hamlets, given their entries.
fn saved_text(entries: [Str]) -> Text {
  named = List.filled_by(entries.size, at => "\"hamlet-{at + 1}\":{entries[at]}")
  "\{\"latest\":\"hamlet-3\",\"attempts\":\{{named.join(",")}}}"
}

fn expect_keys(tab: BrowserTab, labels: [Str]) {
  tab.click(css("#choose"))
  for label in labels { expect tab.is_visible(label) }
  tab.click("Close")
}

test "a count of hints that can't be read costs only its own puzzle, and the page says so" {
  stars = ["Hamlet 1, solved without hints", "Hamlet 2, solved without hints"]
  damaged = `{"pages":["rNIR?"],"hints":"x","best":"unsolved"}`
  tab = open_with(saved_text([hamlet_1, hamlet_2, damaged]), "/", area: each(:unsent, :local))
  expect_keys(tab, stars)
  expect says_unread(tab) and title(tab) == "Hamlet 3" and pages_in(tab, "red") == ""
  file(tab, 2, "blue")
  tab.reload()
  expect_keys(tab, stars)
  expect not says_unread(tab) and pages_in(tab, "blue") == "2"
}
