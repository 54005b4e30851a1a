"""Takes two tabs through each thing that the page can show, and compares their pictures."""

# Each has a width, a height and a pixel ratio.
SCREENS = [(390, 800, 2), (1280, 800, 1)]

# An animated shape's edge is smoothed differently from run to run, by up to half its contrast.
TOLERANCE = 128

# The page's timers wait while anything matches `window.holdAt`, so a bite can be stopped midway.
HOLD_TIMERS = """{
  const later = window.setTimeout;
  window.setTimeout = (work, delay) => later(function whenFree() {
    if (window.holdAt && document.querySelector(holdAt)) later(whenFree, 20); else work();
  }, delay);
}"""

# Each animation is well under way, and still running, but too slowly to move. A dialog is fully open.
POSE = """{
  const sheet = new CSSStyleSheet();
  sheet.replaceSync(`* {
    animation-duration: 1000000s !important;
    animation-delay: -400000s !important;
    transition: none !important;
  }
  dialog, ::backdrop { animation: none !important; transition: none !important; }`);
  document.adoptedStyleSheets.push(sheet);
}"""

# These win level 15, which has every flavor.
ANSWER = [
    "1 below the line, hole 1", "2 above the line, hole 3", "2 above the line, hole 4",
    "1 below the line, hole 2", "1 below the line, hole 5", "1 above the line, hole 6",
    "1 below the line, hole 7", "2 below the line, hole 7", "2 above the line, hole 5",
]


def pictures(tab, screen):
    """Gives a name and a picture for each scene."""

    def scene(name, selector):
        tab.wait_for(selector)
        return name, tab.picture()

    tab.settings["Page.addScriptToEvaluateOnNewDocument"] = {"source": HOLD_TIMERS + POSE}
    tab.open_level(15, *screen)
    yield scene("the start", ".reachable")

    for joint in [2, 3, 9]:
        tab.click(f"#joint-{joint}")
    for peg in ANSWER[:3]:
        tab.click(f"[aria-label='Peg {peg}']")
    tab.click(".tools button:nth-child(3)")
    yield scene("a hint and chalk", ".hint")

    for name, opener, closer in [
        ("the programme", "nav button:nth-child(1)", "[aria-label=Close]"),
        ("the help", "nav button:nth-child(2)", "[aria-label=Close]"),
        ("the slate", ".opener", ".panel [autofocus]"),
    ]:
        tab.click(opener)
        yield scene(name, "dialog")
        tab.click(closer)

    for peg in ANSWER[3:]:
        tab.click(f"[aria-label='Peg {peg}']")
    tab.run("window.holdAt = '#stage.lunging'")
    tab.click(".bite")
    yield scene("the lunge", "#stage.lunging")
    tab.run("window.holdAt = '#stage.snapped'")
    yield scene("the snap", "#stage.snapped")
    tab.run("window.holdAt = null")
    yield scene("the applause", ".confetti")


def differences(tab, other):
    """Gives a sentence for each scene that the two tabs don't draw alike."""
    for screen in SCREENS:
        for (name, ours), (_, theirs) in zip(pictures(tab, screen), pictures(other, screen)):
            if place := next(ours.places_unlike(theirs, TOLERANCE), None):
                yield f"At {screen[0]} by {screen[1]}, {name} is drawn wrongly at {place}."
