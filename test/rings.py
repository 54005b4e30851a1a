#!/usr/bin/env python3
"""While the page animates, just the pegs in reach have rings, and the crocodile's jaws are open."""
import re
import sys
import time

from chromium import difference, open_tab

BLUE, BOARD, THROAT = (0x1A, 0x6F, 0xA8), (0xF8, 0xEB, 0xCD), (0xA3, 0x17, 0x2A)


def rays(picture, knob):
    """What lies up, left and right of a knob, with # for blue and . for the bare board."""
    radius = knob["width"] / 2
    x, y = knob["x"] + radius, knob["y"] + radius
    for right, down in [(0, -1), (-1, 0), (1, 0)]:
        reaches = [radius * percent / 100 for percent in range(100, 200, 2)]
        colors = [picture.color_at(x + right * reach, y + down * reach) for reach in reaches]
        yield "".join(
            "#" if difference(color, BLUE) < 50 else "." if difference(color, BOARD) < 50 else " "
            for color in colors
        )


def share_of_throat(picture, box):
    colors = [
        picture.color_at(box["x"] + box["width"] * i / 20, box["y"] + box["height"] * j / 20)
        for i in range(20) for j in range(20)
    ]
    return sum(difference(color, THROAT) < 20 for color in colors) / len(colors)


def faults(tab):
    for width, height in [(390, 800), (667, 375), (1280, 800)]:
        tab.open_level(1, width, height)
        time.sleep(1)
        assert tab.run("document.getAnimations().some(it => it.playState == 'running')")
        picture = tab.picture()
        reachable = tab.boxes(".reachable .knob")
        assert len(reachable) == 2
        for knob in reachable:
            if not all(re.search(r"\. *#+ *\.", ray) for ray in rays(picture, knob)):
                yield f"At {width} by {height}, a peg in reach has no ring clear of its knob."
        for knob in tab.boxes(".peg:not(.reachable) .knob"):
            if any("#" in ray for ray in rays(picture, knob)):
                yield f"At {width} by {height}, a peg that's out of reach has a ring."
        if share_of_throat(picture, tab.boxes(".throat")[0]) < 0.05:
            yield f"At {width} by {height}, the crocodile's jaws are shut."


with open_tab() as tab:
    sys.exit("\n".join(faults(tab)) or None)
