#!/usr/bin/env python3
"""The page keeps its own colors under Chromium's automatic dark theme."""
import sys

import scenes
from chromium import open_tab

# Each flavor's skin, edge and markings.
PAINTS = {
    "pork": {"f2a995", "a85a4b"},
    "spicy": {"d7301f", "7d140b", "ffd45e"},
    "herb": {"a9c25d", "55701f", "35560f"},
    "pudding": {"3d2630", "1c0e14", "f6e7d4"},
}


def colors_in(picture, box):
    return {
        picture.color_at(box["x"] + box["width"] * i / 60, box["y"] + box["height"] * j / 60).hex()
        for i in range(60) for j in range(60)
    }


def repainted_sausages(tab):
    tab.open_level(15, 390, 800, pixel_ratio=4)
    for place in ["#stage", ".ledge", ".tickets", ".panel"]:
        if place == ".panel":
            tab.click(".opener")
            tab.wait_for(".panel")
            tab.run("document.querySelector('.panel').getAnimations().forEach(it => it.finish())")
        picture = tab.picture()
        for flavor, paints in PAINTS.items():
            boxes = tab.boxes(f"{place} .{flavor} .skin")
            if missing := paints.difference(*(colors_in(picture, box) for box in boxes)):
                yield f"In {place}, {flavor} has lost the colors {sorted(missing)}."


def faults(darkened, usual):
    darkened.settings["Emulation.setAutoDarkModeOverride"] = {"enabled": True}
    for device in ["light", "dark"]:
        scheme = {"name": "prefers-color-scheme", "value": device}
        darkened.settings["Emulation.setEmulatedMedia"] = {"features": [scheme]}
        yield from (f"On a {device} device: {fault}" for fault in repainted_sausages(darkened))

    # Chromium only lets a whole page refuse the theme on a dark device.
    yield from scenes.differences(darkened, usual)


with open_tab() as darkened, open_tab() as usual:
    sys.exit("\n".join(faults(darkened, usual)) or None)
