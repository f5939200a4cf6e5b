#!/usr/bin/env -S python3 -B
"""After the browser is killed, an address leads where it would have if the browser had quit."""
import shutil
import tempfile
import time

from chromium import Browser, Tab, serve_site
from player import follow_hints

site = serve_site()


def play(browser, slug, then_choose=None):
    tab = Tab(browser, f"{site}/?puzzle={slug}")
    time.sleep(1)
    follow_hints(tab, 2)
    if then_choose:
        tab.click("#choose", f".key[aria-label^='{then_choose},']")
    time.sleep(1)


def expect_open(tab, title, marks, notices):
    tab.wait_for(f"document.querySelector('#choose').textContent == '{title}'")
    tab.wait_for(f"document.querySelectorAll('.leaf.red, .leaf.blue, .pen').length == {marks}")
    tab.wait_for(f"document.querySelectorAll('.toast').length == {len(notices)}")

    # It has to stay that way once the browser has put back what it lost.
    time.sleep(1.5)
    assert tab.texts("#choose") == [title]
    assert tab.run("location.search") == "?puzzle=" + title.lower().replace(" ", "-")
    assert tab.texts(".toast > span") == notices


def check_crash(folder, has_played_town, chosen):
    killed = f"{folder}/killed"
    if has_played_town:
        with Browser(killed) as browser:
            play(browser, "town-1")
            browser.quit()
    with Browser(killed) as browser:
        play(browser, "city-1", then_choose=chosen)
        browser.kill()

    latest, marks = (chosen, 0) if chosen else ("City 1", 2)
    no_such_puzzle = f"There’s no such puzzle, so {latest} was opened instead."
    for at, (address, expected) in enumerate([
        ("/", (latest, marks, [])),
        ("/?puzzle=city-99", (latest, marks, [no_such_puzzle])),
        ("/?puzzle=town-1", ("Town 1", 2 if has_played_town else 0, [])),
    ]):
        print(f"{has_played_town=} {chosen=} {address}", flush=True)
        with Browser(shutil.copytree(killed, f"{folder}/{at}", symlinks=True)) as browser:
            tab = Tab(browser, site + address)
            expect_open(tab, *expected)

            # What another tab saves later is no reason to change the puzzle.
            if address == "/" and has_played_town:
                play(browser, "village-1")
                expect_open(tab, *expected)


for has_played_town, chosen in [(True, None), (False, None), (False, "City 5")]:
    with tempfile.TemporaryDirectory(ignore_cleanup_errors=True) as folder:
        check_crash(folder, has_played_town, chosen)
