#!/usr/bin/env python3
"""In a gym of 60 sets and 500 holds, each question appears within a second.

A page test's clock is simulated, so this times the built page in Chromium.
"""
import itertools
import random
import tempfile

from support.chromium import Browser, screen_tab, serve_site

ANSWERS = {
    "fingers": ["toe", "two", "four", "eight"],
    "thumb": ["pinch", "open"],
    "fixing": ["bolt", "screws", "both"],
    "grip": ["lip", "edge", "slope", "pocket"],
    "bulk": ["small", "medium", "large"],
    "outline": ["round", "long", "wedge", "block"],
    "back": ["solid", "hollow"],
}
SURFACES = ["gritty", "slick", "wooden"]
CHOICES = [*ANSWERS.values(), SURFACES]


def drawn(skew):
    """Each answer is `skew` times as likely as the next."""
    rng = random.Random(1)
    return [[rng.choices(answers, [skew ** -at for at in range(len(answers))])[0]
             for answers in CHOICES] for _ in range(480)]


# Where every question is needed, no order is better than another, and a search can't stop early.
FEELS = {
    "evenly drawn": drawn(1),
    "mostly alike": drawn(3),
    "every question needed": list(itertools.product(*[answers[:2] for answers in CHOICES])),
    "a hard corner last": [feel for feel in drawn(1) if feel[0] in ("four", "eight")][:244]
    + list(itertools.product(*[answers[:2] for answers in CHOICES])),
}

# Each run has the colors of its 60 sets, and whether the color is asked first. With one odd set,
# the color's answer leaves nearly all of the search still to do.
COLORS = ["blue", "yellow", "red", "violet", "green", "timber", "black", "white", "orange", "pink"]
RUNS = [(name, feels, ["pink"] * 60, False) for name, feels in FEELS.items()] + [
    ("ten colors", FEELS["evenly drawn"], COLORS * 6, True),
    ("one set of another color", FEELS["a hard corner last"], ["pink"] + ["blue"] * 59, True),
]


def gym_of(feels, colors):
    """Once the feels run out, they begin again as twins."""
    sets = [{"id": f"s{at}", "name": f"Set {at}", "crate": at + 1, "color": colors[at],
             "surface": SURFACES[at % 3]} for at in range(60)]
    holds = []
    for at, (number, feel) in zip(range(500), itertools.cycle(enumerate(feels))):
        holds.append({"id": f"h{at}", "name": f"Hold {at}", "seed": at,
                      "set": f"s{number % 20 * 3 + SURFACES.index(feel[-1])}",
                      "feel": dict(zip(ANSWERS, feel))})
    return {"sets": sets, "holds": holds, "wall_order": []}


def seconds_to_draw(browser, element):
    """Counts the page's own processor time, so that a busy machine doesn't fail the test."""
    def clock():
        metrics = browser.call("Performance.getMetrics")["metrics"]
        return next(metric["value"] for metric in metrics if metric["name"] == "ThreadTime")

    start = clock()
    browser.evaluate(f"""{element}.click(),
        new Promise(done => requestAnimationFrame(() => setTimeout(done)))""")
    return clock() - start


def first(selector):
    return f"document.querySelector('{selector}')"


def presses(browser):
    """The elements to press, to key out and confirm holds with more "Can't tell" each time."""
    def shows(selector):
        return browser.evaluate(f"{first(selector)} !== null")

    yield screen_tab("Sort")
    for unsure in [0, 1, 3, 8]:
        for _ in range(unsure):
            yield first(".unsure")
        while shows(".answer"):
            yield first(".answer:not(.unlikely)")
        if shows(".candidate"):
            yield first(".candidate button")
        yield first(".verdict .primary")
    yield first(".crated button")


address = serve_site()
for name, feels, colors, is_color_first in RUNS:
    with tempfile.TemporaryDirectory(ignore_cleanup_errors=True) as profile:
        with Browser(profile, address) as browser:
            browser.expect_total("0 found + 52 missing = 52 off the wall")
            browser.make_first_save()
            gym = gym_of(feels, colors)
            browser.replace_save(gym, gym["holds"])
            if is_color_first:
                browser.open_screen("Wall")
                browser.click(".color-first input")
            browser.open_screen("Paper key")
            listed = browser.evaluate(
                "[...document.querySelectorAll('.target i')].map(it => it.textContent).join()")
            assert sorted(listed.split(",")) == sorted(f"Hold {at}" for at in range(500))

            browser.call("Performance.enable")
            seconds, press = max((seconds_to_draw(browser, it), it) for it in presses(browser))
            print(f"{name}: the slowest press was {press}, at {seconds:.2f} s")
            assert seconds < 1
            browser.expect_total("3 found + 497 missing = 500 off the wall")
            browser.wait_for("document.querySelector('.colors') !== null", is_color_first)
