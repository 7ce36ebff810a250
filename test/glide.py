#!/usr/bin/env -S python3 -B
"""A finger that lands on a slider to stop the page gliding leaves the game as it was."""
import time

from chromium import FIRST_RELEASE, open_tab

# Notes whether the page was still moving when a finger landed on a slider.
WATCH = """{
  let is_moving = false
  addEventListener("scroll", () => is_moving = true)
  addEventListener("scrollend", () => is_moving = false)
  addEventListener("pointerdown", press => {
    window.is_caught = is_moving && press.target.matches("input")
  })
}"""


def catch_on_slider(tab):
    """Flicks the page, and taps the Food slider as it goes by. Returns false if that missed."""
    tab.load(FIRST_RELEASE)
    tab.run("document.querySelector('input').scrollIntoView({block: 'end'})")
    tab.settle()
    tab.run(WATCH)
    start = time.time()
    tab.touch("Start", [{"x": 195, "y": 700}], start)
    for move in range(1, 5):
        time.sleep(0.016)
        tab.touch("Move", [{"x": 195, "y": 700 - 14 * move}], start + 0.016 * move)
    tab.touch("End", [], start + 0.07)
    time.sleep(0.15)
    box = tab.boxes("input")[0]
    tab.tap({"x": box["right"] - 5, "y": box["top"] + 2}, time.time())
    tab.settle()
    return tab.run("window.is_caught")


with open_tab() as tab:
    tab.set_screen(390, 800, is_touch=True)
    assert any(catch_on_slider(tab) for _ in range(40)), "the finger never caught the slider"
    water = tab.texts(".water b")
    assert water == ["fair", "20 °C"], water
    assert tab.run("localStorage.pond") == FIRST_RELEASE
