#!/usr/bin/env -S python3 -B
"""Whatever is drawn shows in a forced theme as it does without, and all text takes that theme."""
import time

from chromium import FIRST_RELEASE, matches, open_tab
from contrast import ink, set_theme

DRAWINGS = ":is(svg, i:empty, progress)"
HIDING = "&:not(svg), & > * { visibility: hidden !important }"

# Gives the text and buttons whose colour isn't one of the theme's.
OUT_OF_THEME = """{
  const probe = document.body.appendChild(document.createElement("p"))
  const theme = ["CanvasText", "ButtonText", "GrayText", "HighlightText", "LinkText"].map(name => {
    probe.style.color = name
    return getComputedStyle(probe).color
  })
  probe.remove()
  const has_text = it => [...it.childNodes].some(node => node.data?.trim())
  Array.from(document.querySelectorAll(".room :not(svg *)"))
    .filter(it => it.matches("button") || has_text(it))
    .filter(it => !theme.includes(getComputedStyle(it).color))
    .map(it => it.outerHTML.slice(0, 120))
}"""


def scenes(tab, theme):
    """Goes through every view and tray, with the forecast open."""
    set_theme(tab, theme)
    tab.load(FIRST_RELEASE)
    for control in ["[aria-label='Examine Sorrel']", ".opener"]:
        tab.click(tab.reveal(control), time.time())
    for scene in range(5):
        tab.settle()
        tab.click(tab.reveal(f"[role=tab]:nth-child({scene % 3 + 1})"), time.time())
        tab.click(tab.reveal(f".segmented button:nth-child({scene + 1})"), time.time())
        yield [mark["area"] for mark in ink(tab, DRAWINGS, HIDING)]


with open_tab() as tab:
    tab.set_screen(1280, 1100, pixel_ratio=1.5)
    usual = list(scenes(tab, None))
    faults = []
    for theme in ["dark", "light"]:
        for usual_areas, areas in zip(usual, scenes(tab, theme), strict=True):
            faults += [f"{theme}: not in the theme: {html}" for html in tab.run(OUT_OF_THEME)]
            names = tab.run(f"{matches(DRAWINGS)}.map(it => it.closest('[class]').classList[0])")
            for name, usual_area, area in zip(names, usual_areas, areas, strict=True):
                if area < usual_area / 3:
                    faults.append(f"{theme}: faded, in .{name}")
    assert not faults, "\n".join(sorted(set(faults)))
