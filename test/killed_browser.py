#!/usr/bin/env -S python3 -B
"""After the browser is killed, an address leads where it would have if the browser had quit."""
import tempfile
import time

from chromium import Browser, Tab, serve_site

site = serve_site()


def play(browser, slug):
    tab = Tab(browser, f"{site}/?puzzle={slug}")
    time.sleep(1)
    tab.follow_hints(2)
    time.sleep(1)


def expect_open(tab, title):
    tab.wait_for(f"document.querySelector('#choose').textContent == '{title}'")

    # It has to stay open once the browser has put back what it lost.
    time.sleep(1.5)
    assert tab.texts("#choose") == [title]
    assert tab.run("location.search") == "?puzzle=" + title.lower().replace(" ", "-")


def count_marks(tab):
    return len(tab.texts(".leaf.red, .leaf.blue, .pen"))


with tempfile.TemporaryDirectory(ignore_cleanup_errors=True) as profile:
    with Browser(profile) as browser:
        play(browser, "town-1")
        browser.quit()
    with Browser(profile) as browser:
        play(browser, "city-1")
        browser.kill()
    with Browser(profile) as browser:
        tab = Tab(browser, site)
        expect_open(tab, "City 1")
        assert count_marks(tab) == 2
