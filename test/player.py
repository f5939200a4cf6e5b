"""What a player does in the game, for the scripts. site/src/player.tests has it for page tests."""

# The headings have small letters for the smudges.
HAMLET_4 = [("pUdA", "red"), ("tONE", "red"), ("PiMe", "blue"),
            ("PImi", "blue"), ("TonI", "red"), ("PiMo", "blue")]


def follow_hints(tab, count):
    for _ in range(count):
        tab.click(".tools .primary", ".hint .primary", ".hint:has(.verdict) .primary")


def presses_to_solve(answer):
    for row, (heading, book) in enumerate(answer):
        yield f"#page-{row} .to-{book}"
        for column, letter in enumerate(heading):
            if letter.islower():
                yield f"#smudge-{row}-{column}"
                yield f"[aria-label='Spare {letter.upper()} for column {column + 1}']"
