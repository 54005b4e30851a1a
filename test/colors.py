#!/usr/bin/env python3
"""The page keeps its own colors under Chromium's automatic dark theme."""
import sys

from chromium import difference, open_tab

PUDDING = (0x3D, 0x26, 0x30)


def pale_puddings(tab):
    tab.open_level(15, 390, 800)
    for place in ["#stage", ".ledge", ".tickets", ".panel"]:
        if place == ".panel":
            tab.click(".opener")
            tab.wait_for(".panel")
            tab.run("document.querySelector('.panel').getAnimations().forEach(it => it.finish())")
        picture = tab.picture()
        for box in tab.boxes(f"{place} .pudding .skin"):
            colors = [
                picture.color_at(box["x"] + box["width"] * i / 10, box["y"] + box["height"] / 2)
                for i in range(10)
            ]
            if all(difference(color, PUDDING) > 20 for color in colors):
                yield f"A black pudding in {place} isn't black."


with open_tab() as darkened:
    darkened.send("Emulation.setAutoDarkModeOverride", enabled=True)
    sys.exit("\n".join(pale_puddings(darkened)) or None)
