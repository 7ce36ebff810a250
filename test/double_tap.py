#!/usr/bin/env -S python3 -B
"""On a slow phone, a double tap raises one brood, and a later tap raises the next."""
import json
import time

from chromium import FIRST_RELEASE, open_tab


def tap_raise(tab, slowdown, moments):
    """Opens the first release's game, taps Fern, and then taps the button at these seconds."""
    tab.slow_down(1)
    tab.load(FIRST_RELEASE)
    tab.tap(tab.reveal(".pair .link"), time.time())
    tab.wait_until("document.querySelector('.living')")
    tab.settle()
    button = tab.reveal(".nursery .primary")
    tab.slow_down(slowdown)
    start = time.time()
    for moment in moments:
        time.sleep(max(start + moment - time.time(), 0))
        tab.tap(button, start + moment)
    tab.settle()


def expect_season(tab, season, story):
    heading = tab.texts(".nursery h2")
    assert heading == [f"Season {season}"], f"{story}: {heading}"
    cards = tab.run("[...document.querySelectorAll('.tray-brood .slide')].map(it => it.id)")
    assert cards == [f"card-{8 * (season - 1) + place}" for place in range(8)], f"{story}: {cards}"
    logbook = json.loads(tab.run("localStorage.pond"))["seasons"]
    assert len(logbook) == season - 1, f"{story}: {logbook}"


with open_tab() as tab:
    tab.set_screen(390, 800, is_touch=True)

    # A fast computer has to be slowed more before it's as slow as the phone.
    for slowdown, gaps in [(4, [0.2, 0.45, 0.7]), (6, [0.2, 0.45, 0.7]), (16, [0.45])]:
        for gap in gaps:
            story = f"slowed {slowdown} times, with taps {gap} s apart"
            tap_raise(tab, slowdown, [0, gap])
            expect_season(tab, 5, story)
            tab.slow_down(1)
            tab.load()
            expect_season(tab, 5, f"{story}, and reloaded")

    for slowdown in [1, 4]:
        tap_raise(tab, slowdown, [0])
        time.sleep(1.1)  # With the 0.9 s that it took to fade in, it's been in view for two.
        tab.tap(tab.reveal(".nursery .primary"), time.time())
        tab.settle()
        expect_season(tab, 6, f"slowed {slowdown} times, with a tap after two seconds")
