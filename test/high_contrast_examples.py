#!/usr/bin/env -S python3 -B
"""In a high-contrast theme, a player can read a letter, and tell tiles, Pencil and puzzles apart.

These few examples are held to fixed bounds. high_contrast_every_state.py looks at everything, but
only compares it with the usual colors.
"""
import itertools
import tempfile

from chromium import Browser, Tab, serve_site
from pictures import box_of, contrast, difference, look, set_theme
from player import HAMLET_4, follow_hints, presses_to_solve

site = serve_site()


def change_from(tab, selector, *presses):
    box = box_of(tab, selector)
    [before] = look(tab, box)
    tab.click(*presses)
    return difference(before, look(tab, box)[0]) / len(before)


def play_other_hamlets(browser):
    follow_hints(Tab(browser, f"{site}/?puzzle=hamlet-2"), 17)
    Tab(browser, f"{site}/?puzzle=hamlet-3").click(".binding")
    Tab(browser, f"{site}/?puzzle=hamlet-4").click(*presses_to_solve(HAMLET_4))


def check_board(tab):
    tile = ".rack:nth-child(2) .tile:nth-of-type(2)"
    assert change_from(tab, tile, "#smudge-3-1", tile) > 0.25, "a used tile looks spare"
    for _ in ("picked", "no longer picked"):
        assert contrast(*look(tab, box_of(tab, "#smudge-3-1 .pen"))) >= 4.5, "the I can't be read"
        tab.click("#smudge-0-2")
    assert change_from(tab, ".pencil", ".pencil") > 0.25, "Pencil looks off"
    tab.click(".pencil", tile)


def check_list(tab):
    tab.click("#choose")
    states = ["solved", "begun", "solved without hints", "new"]
    keys = [f".key[aria-label='Hamlet {at + 2}, {state}']" for at, state in enumerate(states)]

    # Their numbers would tell them apart anyway.
    tab.run("for (const key of document.querySelectorAll('.key')) key.firstChild.data = ''")
    pictures = look(tab, *[box_of(tab, key)[:2] + (48, 48) for key in keys])
    for (first, a), (second, b) in itertools.combinations(zip(states, pictures), 2):
        assert difference(a, b) >= 50, f"{first} looks like {second}"


with tempfile.TemporaryDirectory(ignore_cleanup_errors=True) as profile, Browser(profile) as browser:
    play_other_hamlets(browser)
    for theme in ("dark", "light"):
        print(theme, flush=True)
        tab = Tab(browser, f"{site}/?puzzle=hamlet-1")
        set_theme(tab, theme)
        check_board(tab)
        check_list(tab)
