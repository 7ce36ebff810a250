#!/usr/bin/env -S python3 -B
"""In a dark or a light high-contrast theme, a wing can be compared with the fossil."""
import math
import time

from chromium import FIRST_RELEASE, open_tab
from contrast import ink, mesh_ink, set_theme

with open_tab() as tab:
    tab.set_screen(1280, 800, pixel_ratio=2)
    for theme in ["dark", "light"]:
        set_theme(tab, theme)
        tab.load(FIRST_RELEASE)
        tab.click(tab.reveal(".pair .link"), time.time())
        tab.wait_until("document.querySelector('.living')")
        assert tab.texts(".key") == ["Fossil, 453 cells", "Fern, 404 cells"]

        # A cell is some 14 pixels across, so its share of the borders is about 28 long.
        meshes = mesh_ink(tab, ".tracing") + mesh_ink(tab, ".living")
        for mesh, mark, cells in zip(meshes, ink(tab, ".swatch"), [453, 404], strict=True):
            assert mesh["area"] > 10 * cells, f"{theme}: a mesh can hardly be seen: {meshes}"
            assert mark["colour"] == mesh["colour"], f"{theme}: the key has {mark} for {mesh}"
        assert math.dist(*(mesh["colour"] for mesh in meshes)) > 150, f"{theme}: {meshes}"

        tab.click(tab.reveal("[aria-label='Examine Sorrel']"), time.time())
        tab.wait_until("document.querySelector('.on-table')")
        for name, marks, count, least_area in [
            ("meshes", mesh_ink(tab, ".mount svg"), 8, 200),
            ("dots", ink(tab, ".dots i"), 8 * 9, 6),
            ("pins", ink(tab, ".pin svg"), 8, 30),
        ]:
            areas = [mark["area"] for mark in marks]
            assert len(areas) == count and min(areas) > least_area, f"{theme} {name}: {areas}"
