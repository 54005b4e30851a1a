#!/usr/bin/env python3
"""Whatever is animating has to be drawn just where its styles put it.

Chromium hands animations to another thread, which can leave some of an element's styles out.
So each scene is compared with a browser that doesn't hand them over.
"""
import sys

import scenes
from chromium import open_tab

with open_tab() as usual, open_tab("--disable-threaded-animation") as plain:
    sys.exit("\n".join(scenes.differences(usual, plain)) or None)
