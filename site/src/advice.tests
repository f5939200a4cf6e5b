import test_tabs { BrowserTab, css, open_tab }
import ./player {
  count_shown, file, follow_hints, headings, pages_in, smudge, solve, status, tally, write,
}

with test_tabs

fn text_of(tab: BrowserTab, selector: Str) -> Text { tab.texts(css(selector)).join(" | ") }

// Files the blue book, and writes enough of it that page 3 is squeezed at its third letter.
fn set_up_squeeze(tab: BrowserTab) {
  for page in [2, 3, 6] { file(tab, page, "blue") }
  write(tab, 2, 1, "L")
  write(tab, 6, 2, "E")
  write(tab, 3, 3, "N")
  tab.click(smudge(3, 4))
}

test "a hint shows the two headings that squeeze a letter, and where they first differ" {
  tab = open_tab("/")
  set_up_squeeze(tab)
  tab.click("Hint")
  expect text_of(tab, ".hint .line") == "page 2 L E N I | page 3 L E N ? | page 6 L E N U"
  expect text_of(tab, ".hint .decisive") == "I | ? | U"
  expect text_of(tab, ".hint i") == "I | U"
  expect text_of(tab, ".pointer") == "letter 4"
  expect text_of(tab, ".clue")
    == "You need letter 4 of page 3. In the blue book, that page has to come after page 2 and before page 6. Using the dotted letters, those two first differ at letter 4."
  expect text_of(tab, ".leaf:not(.faded) .folio") == "2 | 3 | 6"
  expect tab.count(css(".cell.decisive:nth-child(4)")) == 3
    and tab.count(css(".cell.decisive")) == 3
}

test "a squeeze says which letter is wanted, though its pointer is on another" {
  tab = open_tab("/")
  follow_hints(tab, 10)
  tab.click("Hint")
  expect text_of(tab, ".hint .line") == "page 2 L E N I | page 3 L E ? | page 6 L E N U"
  expect text_of(tab, ".clue").starts_with("You need letter 3 of page 3. ")
  expect text_of(tab, ".pointer") == "letter 4"
  expect not text_of(tab, ".clue").has('N') and tab.count(css(".verdict, .fits")) == 0
  tab.click("Tell me more")
  expect tab.is_visible("Write N")
}

test "a hint's headings have their book's color, and its pointer stands under the right letter" {
  tab = open_tab("/")
  set_up_squeeze(tab)
  tab.click("Hint")
  expect tab.count(css(".line.blue")) == 3 and tab.count(css(".line.red")) == 0
  pointer = tab.bounding_box(css(".pointer"))
  letter = tab.bounding_boxes(css(".hint .decisive"))[0]
  expect (pointer.x + pointer.width / 2.0 - letter.x - letter.width / 2.0).abs() < 2.0
}

test "on a phone that's held sideways, a hint opens with both of its headings in sight" {
  tab = open_tab("/?puzzle=city-3")
  follow_hints(tab, 9)
  tab.set_reduced_motion(true)
  tab.resize(740, 360)
  tab.click("Hint")
  expect tab.bounding_boxes(css(".hint .line"))[0].y >= tab.bounding_box(css(".hint")).y
}

test "a smudge that loses a tie on each side shows its first and last spare letter" {
  tab = open_tab("/?puzzle=hamlet-3")
  follow_hints(tab, 11)
  for target in ["Hint", "Tell me more"] { tab.click(target) }
  expect text_of(tab, ".hint .line") == "page 2 F E R U | page 5 ? E N–R U | page 6 N E B U"
  expect text_of(tab, "i.earliest") == "F | E" and text_of(tab, "i.latest") == "N"
  expect text_of(tab, "figcaption")
    == [
      "Page 2’s dotted F and E are the earliest spares that letters 1 and 2 can be.",
      "Page 5’s dotted N–R is the earliest and the latest spare that letter 3 can be.",
      "Page 6’s dotted N is the latest spare that letter 1 can be.",
    ].join(" ")
  expect tab.is_visible("Write H")
  expect text_of(tab, ".footnotes")
    == [
      "With F, page 5 would be FERU or earlier, and so repeat or come before page 2, which is FERU or later.",
      "With N, page 5 would begin NEN or later, and so come after page 6, which begins NEB or earlier.",
    ].join(" ")
}

test "a dotted letter that makes the answer look out of order is shown to be only the earliest" {
  tab = open_tab("/?puzzle=town-13")
  follow_hints(tab, 12)
  tab.click("Hint")
  expect text_of(tab, ".hint .line") == "page 2 P O | page 4 ? E R O | page 6 S A M O K"
  expect text_of(tab, "i.earliest") == "E"
  expect text_of(tab, "figcaption")
    == "Page 4’s dotted E is the earliest spare that letter 2 can be."
  tab.click("Tell me more")
  expect text_of(tab, ".footnotes")
    == "With S, page 4 would begin SE or later, and so come after page 6, SAMOK."
  expect tab.is_visible("Write P")
}

test "a hint keeps its answer back until it's asked for, and then can write it" {
  tab = open_tab("/")
  set_up_squeeze(tab)
  tab.click("Hint")
  expect tab.count(css(".verdict, .fits")) == 0
  tab.click("Tell me more")
  expect text_of(tab, ".verdict")
    == "So letter 4 must be from J to T. Of the spares, I is too early and U is too late, which leaves O."
  expect text_of(tab, ".footnotes")
    == [
      "With I, page 3 would be LENI, and so repeat or come before page 2, which is LENI or later.",
      "With U, page 3 would be LENU, and so repeat or come after page 6, which is LENU or earlier.",
    ].join(" ")
  expect tab.texts(css(".fits .mark")).join("") == "JKLMNOPQRST"
  expect text_of(tab, ".spare") == "I | O | U" and text_of(tab, ".fits .spare") == "O"
  tab.click("Write O")
  expect headings(tab) == "WII LEN LENO WE LE LEN"
  expect tab.count(css(".hint")) == 0
}

test "picking another smudge gets a hint about that one, if it can be worked out" {
  tab = open_tab("/")
  set_up_squeeze(tab)
  tab.click("Hint")
  tab.click(smudge(5, 1))
  tab.click("Hint")
  expect text_of(tab, ".clue") == "Look at what’s still spare below column 1."
  expect tab.count(css(".not-yet")) == 0
  tab.click(smudge(1, 3))
  tab.click("Hint")
  expect text_of(tab, ".verdict") == "There’s only W, so that goes on page 5."
  expect tab.has_text(css(".not-yet"), "(letter 3 of page 1)")
}

test "a hint that isn't about the picked smudge says why, and counts once" {
  tab = open_tab("/")
  file(tab, 1, "red")
  for target in [smudge(6, 4), "Hint"] { tab.click(target) }
  reason = "Other things must be worked out before that smudge (letter 4 of page 6)."
  expect tab.is_visible(reason) and tab.is_visible("Which book has page 3?")
  expect tab.count(css(".verdict")) == 0
  tab.click("Hint")
  expect tab.is_visible(reason) and tab.is_visible("File it in blue")
  for target in ["Close the hint", "Hint"] { tab.click(target) }
  expect not tab.is_visible(reason)
  file(tab, 1, "red")
  solve(tab)
  expect tally(tab) == "You parted them with 1 hint."
}

test "no smudge is said to wait for a mistake, or once it has been filled" {
  tab = open_tab("/")
  write(tab, 1, 3, "L")
  tab.click("Hint")
  expect tab.is_visible("Start at the top") and tab.count(css(".not-yet")) == 0
  write(tab, 4, 2, "U")
  for target in [smudge(6, 4), "Hint"] { tab.click(target) }
  expect tab.is_visible("Something’s snagged") and tab.count(css(".not-yet")) == 0
}

test "a hint goes away when the board changes, or when it's closed" {
  tab = open_tab("/")
  tab.click("Hint")
  expect tab.is_visible("Start at the top")
  file(tab, 1, "blue")
  expect tab.count(css(".hint, .faded")) == 0
  tab.click("Hint")
  expect text_of(tab, ".hint .line") == "page 1 W I I | page 3 L E"
  tab.click("Close the hint")
  expect tab.count(css(".hint, .faded")) == 0
}

test "a hint points out a mistake, and offers to rub it out" {
  tab = open_tab("/")
  write(tab, 4, 2, "U")
  tab.click("Hint")
  expect text_of(tab, ".clue") == "There’s a mistake on page 4."
  tab.click("Hint")
  expect text_of(tab, ".verdict") == "Letter 2 is wrong."
  tab.click("Rub it out")
  expect headings(tab) == "WII EN LE WE LE LN"
}

test "the first hints of Hamlet 1 make the deductions that README.md gives" {
  tab = open_tab("/?puzzle=hamlet-1")
  for (red, blue) in [("1", ""), ("1", "3"), ("1", "3 6"), ("1 4", "3 6"), ("1 4", "2 3 6")] {
    follow_hints(tab, 1)
    expect pages_in(tab, "red") == red and pages_in(tab, "blue") == blue
  }

  follow_hints(tab, 1)
  expect headings(tab) == "WII LEN LE WE LE LN"
}

test "hints alone solve the puzzle" {
  tab = open_tab("/")
  follow_hints(tab, 17)
  expect status(tab) == "Both books are in order."
  expect pages_in(tab, "red") == "1 4 5" and not tab.is_visible("Hint")
}

test "Escape closes a hint and then lets its pick go, and the same hint is still free" {
  tab = open_tab("/")
  follow_hints(tab, 10)

  // Each is a key, or else the Hint button, and whether the card and the pick then show.
  for (press, has_card, has_pick) in [
    ("Hint", true, true), ("escape", false, true), ("escape", false, false), ("Hint", true, true),
  ] {
    if press == "Hint" { tab.click(press) } else { tab.press(press) }
    expect tab.is_visible("A squeeze on page 3") == has_card
    expect (tab.attribute(smudge(3, 3), "aria-pressed") == "true") == has_pick
    expect count_shown(tab) == "11 hints"
  }
}
