// What the player is working on stays in sight, although the controls lie over the foot of the
// page.
import test_tabs { BrowserTab, css }
import ./player {
  count_shown, expect_in_sight, follow_hints, nearly_solve, note, notes_at, open_window, smudge,
  write,
}

with test_tabs

// These are a phone held each way, and a laptop that's zoomed in.
const windows: List<(Int, Int)> = [(375, 553), (740, 360), (640, 400)]

test "the smudge that the arrows pick is in sight" {
  set_time_limit(120s)
  (slug, size) = (each("village-1", "city-1"), windows[each(0..windows.size)])
  tab = open_window(slug, size, has_touch: false)
  for key in ["down", "up"] {
    for _ in 0..tab.count(css(".leaf")) {
      tab.press(key)
      expect_in_sight(tab, css(".smudge[aria-pressed=true]"), size)
    }
  }
}

test "the smudge that's pressed is in sight" {
  set_time_limit(120s)
  size = windows[each(0..windows.size)]
  tab = open_window("city-1", size, has_touch: false)
  for page, letter in [3, 1, 1, 2, 2, 3, 1, 1, 1, 2, 2, 4] {
    tab.click(smudge(page + 1, letter))
    expect_in_sight(tab, smudge(page + 1, letter), size)
    tab.press("escape")
  }
}

test "each button of the board is in sight when Tab reaches it" {
  set_time_limit(120s)
  size = windows[each(0..windows.size)]
  tab = open_window("village-1", size, has_touch: false)
  tab.focus("How to play")
  for _ in 0..tab.count(css(".tangle button")) {
    tab.press("tab")

    // A tile is scrolled right up to the controls, whose edge lies between two pixels.
    expect_in_sight(tab, css(".tangle :focus"), size, slack: 1.0)
  }
}

// The card scrolls if it's too tall, so a part of it may be cut off, or be under its button.
// Only what's beside the button can reach lower.
fn expect_on_card(tab: BrowserTab, target: Str) {
  (box, card) = (tab.bounding_box(target), tab.bounding_box(css(".hint")))
  button = tab.bounding_box(css(".hint .primary"))
  floor = if box.x + box.width < button.x { card.y + card.height } else { button.y }
  expect box.y > card.y - 1.0 and box.y + box.height < floor + 1.0
  expect button.y + button.height < card.y + card.height
}

test "a hint shows its headings as it opens, and then its verdict, and always its button" {
  set_time_limit(120s)
  tab = open_window("city-3", windows[each(0..windows.size)], has_touch: false)
  follow_hints(tab, 1)

  // These have pages that are out of order, squeezes, and a page with no room.
  for _ in 0..9 {
    tab.press("?")
    expect_on_card(tab, css(".hint h2"))
    if tab.count(css(".hint figure")) > 0 { expect_on_card(tab, css(".hint figure")) }
    expect_on_card(tab, css(".clue"))
    tab.press("enter")
    expect_on_card(tab, css("#answer"))
    tab.press("enter")
  }
}

test "all of each part of the wordiest hints is in sight, with the reason that a pick has to wait" {
  set_time_limit(120s)

  // Following hints alone, these have the longest captions and footnotes, and the longest clue.
  (slug, earlier_hints, picked) =
    each(("hamlet-3", 11, smudge(5, 3)), ("city-14", 19, smudge(12, 3)))
  tab = open_window(slug, windows[each(0..windows.size)], has_touch: false)
  follow_hints(tab, earlier_hints)
  tab.press_in(picked, "?")
  for part in ["h2", ".not-yet", "figure", ".clue"] { expect_on_card(tab, css(".hint {part}")) }
  tab.press("enter")
  for part in [".not-yet", "#answer"] { expect_on_card(tab, css(part)) }
  expect not tab.bounding_box(css(".not-yet")).overlaps(tab.bounding_box(css("#answer")))
}

test "beside the board too, a hint's button stays in the window, below its newest part" {
  set_time_limit(120s)
  tab = open_window("hamlet-3", windows[0], has_touch: false)
  (width, height) = each((915, 412), (1280, 720))
  tab.resize(width, height)
  follow_hints(tab, 11)
  for part in [".clue", "#answer"] {
    tab.press("?")
    (box, button) = (tab.bounding_box(css(part)), tab.bounding_box(css(".hint .primary")))
    expect box.y > 0.0 and box.y + box.height < button.y and button.y + button.height < F64(height)
  }
}

test "the notice that a hint wasn't saved doesn't cover its clue or its button" {
  // The window begins large, since notices are only measured once it has been small.
  tab = open_window("hamlet-1", (1280, 800), has_touch: false)
  (width, height) = windows[each(0..windows.size)]
  tab.resize(width, height)
  follow_hints(tab, 1)
  tab.set_storage_full(true)
  tab.click("Hint")
  notice = tab.bounding_box(css(".toast"))
  expect not tab.bounding_boxes(css(".hint :is(figure, .clue, .primary)"))
    .any(it => it.overlaps(notice))
}

test "five notes are made by touch, and each can be read inside its own smudge" {
  size = each((390, 700), (844, 390))
  tab = open_window("city-2", size)
  for target in ["Pencil", smudge(1, 3)] { tab.tap(target) }
  for letter in ["S", "D", "R", "L", "M"] { tab.tap(css(".tray button", text: letter)) }
  expect notes_at(tab, 1, 3) == "DLMRS" and tab.count(css(".tray [aria-pressed=true]")) == 5
  expect_in_sight(tab, smudge(1, 3), size)

  (cell, notes) = (tab.bounding_box(smudge(1, 3)), tab.bounding_boxes(css(".note")))
  for at, box in notes {
    expect box.width >= 10.0 and box.height >= 13.0
    expect cell.x <= box.x and box.x + box.width <= cell.x + cell.width
    expect cell.y <= box.y and box.y + box.height <= cell.y + cell.height
    expect not notes[..at].any(it => it.overlaps(box))
  }
}

// No test can see the stroke, so look at the picture after changing it.
test "an L and an I are struck through on a phone, and keep their size and place" {
  tab = open_window("city-2", (390, 700))
  note(tab, 8, 4, "L")
  note(tab, 7, 5, "I")
  plain = tab.bounding_boxes(css(".note"))
  tab.press_in(smudge(10, 4), "l")
  tab.press_in(smudge(6, 5), "i")
  expect notes_at(tab, 8, 4) == "l" and notes_at(tab, 7, 5) == "i"
  expect tab.bounding_boxes(css(".struck")) == plain
  tab.screenshot("struck_notes")
}

test "the tray offers a letter to note once, even if it's listed twice or in use" {
  tab = open_window("city-2", (390, 700))
  for target in [smudge(2, 1), css(".tray button", text: "M"), "Pencil", smudge(4, 1)] {
    tab.tap(target)
  }

  expect tab.texts(css(".tray button")) == ["M", "P", "R", "S"]
  tab.tap(css(".tray button", text: "M"))
  expect notes_at(tab, 4, 1) == "m"
}

test "every control fits, in a trial or out of one, and is big enough for a finger" {
  set_time_limit(120s)
  (width, height) = each((390, 700), (844, 390), (340, 600), (640, 400), (900, 700))
  hints = each(0, 12, Size.largest())
  tab = open_window("city-2", (width, height))
  tab.store(:unsent, "progress", `{"attempts":{"city-2":{"hints":` + "{hints}" + "}}}")
  expect count_shown(tab) == if hints == 0 { "" } else { hints.with_noun("hint", "hints") }
  for count in [6, 7] {
    (dock, buttons) =
      (tab.bounding_box(css(".controls")), tab.bounding_boxes(css(".controls button")))
    expect buttons.size == count and dock.y + dock.height < F64(height) + 1.0
    parts = buttons + tab.bounding_boxes(css(".controls :is([role=status], b, .hint-count)"))
    for at, box in parts {
      expect dock.x <= box.x and box.x + box.width <= min(dock.x + dock.width, F64(width)) + 0.5
      expect dock.y <= box.y and box.y + box.height <= dock.y + dock.height + 0.5
      expect not parts[..at].any(it => it.overlaps(box))
    }

    expect buttons.all(it => it.width >= 40.0 and it.height >= 32.0)
    tab.tap(if count == 6 { "Try something" } else { "Go back" })
  }

  expect not tab.overflows_horizontally(css("html"))
}

test "the tray comes up only in a window that's too small for a large puzzle's tiles" {
  set_time_limit(120s)
  tab = open_window("city-2", (390, 700))
  tab.tap(smudge(7, 5))
  for (width, height) in [(390, 791), (700, 751), (895, 700)] {
    tab.resize(width, height)
    expect tab.is_visible(css(".tray")) and tab.texts(css(".tray button")) == ["E", "I", "O", "O"]
  }

  for (width, height) in [(390, 792), (700, 752), (896, 700)] {
    tab.resize(width, height)
    expect not tab.is_visible(css(".tray"))
  }

  village = open_window("village-1", (390, 600))
  village.tap(smudge(1, 3))
  expect village.attribute(smudge(1, 3), "aria-pressed") == "true"
  expect not village.is_visible(css(".tray"))
}

test "a narrow window gives the gist of the rules above a Hamlet, until it's solved" {
  set_time_limit(120s)
  gist = "Sort the pages and restore the names, so that each book reads from A to Z."
  expect not open_window("village-1", (390, 700)).is_visible(gist)
  expect not open_window("hamlet-1", (1280, 800)).is_visible(gist)
  tab = open_window("hamlet-1", (390, 700))
  expect tab.is_visible(gist)
  nearly_solve(tab)
  expect tab.is_visible(gist)
  write(tab, 6, 4, "U")
  expect not tab.is_visible(gist)
}
