// Damage to what's saved costs only the puzzle that it's in, and the player is told of it.
import test_tabs { BrowserTab, css }
import ./player {
  file, flags, follow_hints, is_listed_as, is_trying, notes_at, open_with, pages_in, says_unread,
  tally, title,
}

with test_tabs

const hamlet_1 =
  `{"pages":["rWILI","bLENI","bLENO","rWIVE","rWULE","bLENU"],"hints":0,"best":"unaided"}`

const hamlet_2 =
  `{"pages":["rMUMA","bLANA","rMUNY","rWOVA","bLANI","bLANY"],"hints":0,"best":"unaided"}`

// What's saved for the first few Hamlets, given their entries.
fn saved_text(entries: [Str]) -> Text {
  named = List.filled_by(entries.size, at => "\"hamlet-{at + 1}\":{entries[at]}")
  "\{\"latest\":\"hamlet-3\",\"attempts\":\{{named.join(",")}}}"
}

test "a count of hints that can't be read costs only its own puzzle, and the page says so" {
  stars = ["Hamlet 1, solved without hints", "Hamlet 2, solved without hints"]
  damaged = `{"pages":["rNIR?"],"hints":"x","best":"unsolved"}`
  tab = open_with(saved_text([hamlet_1, hamlet_2, damaged]), "/", area: each(:unsent, :local))
  for star in stars { expect is_listed_as(tab, star) }
  expect says_unread(tab) and title(tab) == "Hamlet 3" and pages_in(tab, "red") == ""
  file(tab, 2, "blue")
  tab.reload()
  for star in stars { expect is_listed_as(tab, star) }
  expect not says_unread(tab) and pages_in(tab, "blue") == "2"
}

// Each is a part of an entry, and what it's turned into.
const injuries: List<(Str, Str)> = [
  (":0", ":-1"), (":0", ":1.5"), (":0", ":null"), (":0", ":99999999999999999999"), (":0", ":x"),
  (":0", `:{}`), ("unaided", "gold"), ("best", "bets"), (`"rMUMA"`, "7"), ("rMUMA", "gMUMA"),
  ("rMUMA", "rMUQA"), (`"rMUMA"`, `"rMUMA`), ("]", ""), (`{`, ""), (`}`, ""), (`}`, `}}`),
  (hamlet_2, "null"), (hamlet_2, ""),
]

type Timing = before_opening | heard | missed

test "however and whenever an entry is damaged, the page says so, and the others stay whole" {
  (part, injury) = injuries[each(0..injuries.size)]
  timing = each(Timing.before_opening, :heard, :missed)
  hamlet_3 = `{"pages":["rNIRA","-??RU","-NI??","-N??I","-?E?U","-?EB?"],"hints":2,"best":"solved"}`
  tab = open_with(saved_text([hamlet_1, hamlet_2, hamlet_3]), "/?puzzle=town-1")
  expect not says_unread(tab)

  damaged = saved_text([hamlet_1, hamlet_2.replace(part, injury), hamlet_3])
  tab.store(:unsent, "progress", damaged, is_heard: timing == :heard)
  if timing == :before_opening { tab.reload() }
  if timing != :missed { expect says_unread(tab) }
  file(tab, 1, "red")
  expect says_unread(tab)

  tab.reload()
  expect not says_unread(tab) and pages_in(tab, "red") == "1"
  saved = tab.stored(:unsent, "progress") else panic("a page was filed")
  expect saved.contains("\"hamlet-1\":{hamlet_1}") and saved.contains("\"hamlet-3\":{hamlet_3}")
  expect tab.stored(:unsent, "progress.unread") == damaged
}

test "with a saved count of 2^56, Hint still gives hints, and a solve earns no star" {
  entry = `{"pages":["rNIR?"],"hints":72057594037927936,"best":"unsolved"}`
  tab = open_with(saved_text([hamlet_1, hamlet_2, entry]), "/")
  expect title(tab) == "Hamlet 3" and pages_in(tab, "red") == "1"
  follow_hints(tab, 16)
  expect tally(tab) == "You parted them with 72,057,594,037,927,936 hints."
  tab.reload()
  expect is_listed_as(tab, "Hamlet 3, solved")
  expect not says_unread(tab)
}

test "a count of 2^56 can be started over, and Undo stops at it" {
  entry = `{"pages":["rNIR?"],"hints":72057594037927936,"best":"unsolved"}`
  (presses, count) = each((["Undo"], "72,057,594,037,927,936"), (["Undo", "Redo"], "18"))
  tab = open_with(saved_text([hamlet_1, hamlet_2, entry]), "/")
  for target in ["Start over", "Hint"] { tab.click(target) }
  for target in presses { tab.click(target) }
  tab.reload()
  follow_hints(tab, if presses.has("Redo") { 17 } else { 16 })
  expect tally(tab) == "You parted them with {count} hints."
  expect not says_unread(tab)
}

test "what the last release saved opens with no notes, no trial and no notice" {
  entry = `{"pages":["rNIRA","-??RU","-NI??","-N??I","-?E?U","-?EB?"],"hints":2,"best":"solved"}`
  tab = open_with(saved_text([hamlet_1, hamlet_2, entry]), "/", area: each(:unsent, :local))
  expect pages_in(tab, "red") == "1" and tab.count(css(".note, .toast")) == 0 and not is_trying(tab)
}

const pages = `["rWI?I","b?EN?","-LE??","-W??E","-??LE","-L?N?"]`
const trial = `["rWILI","-?EN?","-LE??","-W??E","-??LE","-L?N?"]`

test "damage to notes or a trial is reported, and costs no more than damage to marks does" {
  // Each is a part of the entry, what it's turned into, and the notes and flags that are left.
  (part, injury, notes, flagged) = each(
    ("LV", "LZ", "L", "1:3 2"),
    ("1:3", "1:4", "", "1:3 2"),
    (`"notes"`, `"nodes"`, "", "1:3 2"),
    ("rWILI", "rWIZI", "LV", "2"),
    (`"trial"`, `"trail"`, "LV", ""),
    (`"1:3:LV"`, "7", "", ""),
  )
  entry = "\{\"pages\":{pages},\"notes\":[\"1:3:LV\"],\"trial\":{trial}}"
  tab = open_with(saved_text([entry, hamlet_2]), "/?puzzle=hamlet-1")
  expect not says_unread(tab) and notes_at(tab, 1, 3) == "LV" and flags(tab) == "1:3 2"

  tab.store(:unsent, "progress", saved_text([entry.replace(part, injury), hamlet_2]))
  expect says_unread(tab) and notes_at(tab, 1, 3) == notes and flags(tab) == flagged
  expect pages_in(tab, "blue") == if injury == "7" { "" } else { "2" }
  expect is_listed_as(tab, "Hamlet 2, solved without hints")
}
