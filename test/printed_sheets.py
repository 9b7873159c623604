#!/usr/bin/env python3
"""The paper key's forks begin on its first sheet, and in practice every sheet says so.

A page test isn't split into sheets, so this prints the built page to PDF, and reads that.
"""
import base64
import random
import re
import tempfile

from support import pdf
from support.chromium import Browser, serve_site

PAPERS = {"A4": (8.27, 11.69), "Letter": (8.5, 11)}


def printed(browser, screen, paper):
    browser.open_screen(screen)
    width, height = PAPERS[paper]
    reply = browser.call("Page.printToPDF", paperWidth=width, paperHeight=height)
    return pdf.sheets(base64.b64decode(reply["data"]))


def check_mark(sheet, is_practice, where):
    marks = [line for line in sheet if "Practice" in line.text]
    assert len(marks) == is_practice, f"{where}: a sheet has {len(marks)} marks"
    for mark in marks:
        near = [line.text for line in sheet if line.left < mark.right]
        assert near == ["Practice"], f"{where}: the mark shares its margin with {near}"


def forks_on(sheet):
    return [int(fork[1]) for line in sheet if (fork := re.match(r"(\d+)\. ", line.text))]


def check_pile(browser, name):
    """Prints both screens on both papers, for real and then in practice."""
    for is_practice in [False, True]:
        browser.open_screen("Sort")
        if is_practice:
            browser.click(".offer")
        for paper in PAPERS:
            where = f"{name}, on {paper}{', in practice' * is_practice}"
            key = printed(browser, "Paper key", paper)
            count = browser.evaluate("document.querySelectorAll('.couplet').length")
            assert 1 in forks_on(key[0]), f"{where}: fork 1 isn't on the first sheet"
            assert sum(map(forks_on, key), []) == list(range(1, count + 1)), where
            for sheet in key + printed(browser, "Crates", paper):
                check_mark(sheet, is_practice, where)
    browser.click(".practice-mark button")
    return count


def piles(invented):
    """Where a sheet ends depends on the pile, so these run from part of one sheet to many."""
    rng = random.Random(1)
    for size in [20, 44, 48, 50, 54, 56, 60, 86]:
        yield f"{size} drawn holds", invented, rng.sample(invented["holds"], size)

    def copies(holds, count):
        return [{**holds[at % len(holds)], "id": f"h{at}", "name": "W" * 21 + str(at)}
                for at in range(count)]

    others = [hold for hold in invented["holds"] if hold["feel"]["fingers"] != "toe"]
    chip = next(hold for hold in invented["holds"] if hold not in others)
    for name, holds in [("a first fork that's taller than a sheet", copies([chip], 200) + others),
                        ("the largest pile", copies(invented["holds"], 500))]:
        yield name, {**invented, "holds": holds}, holds


address = serve_site()
with tempfile.TemporaryDirectory(ignore_cleanup_errors=True) as profile:
    with Browser(profile, address) as browser:
        assert check_pile(browser, "The Cave") == 32
        invented = browser.make_first_save()["gym"]
        for name, gym, holds in piles(invented):
            browser.replace_save(gym, holds)
            check_pile(browser, name)
