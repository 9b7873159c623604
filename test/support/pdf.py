"""Reads the text, and where it lies, from a PDF that Chromium has printed."""
import itertools
import re
import zlib
from typing import NamedTuple

NUMBERS = rb"(?<![-\d.])((?:-?[\d.]+ )+)"  # Trying from the middle of each number would be slow.
OPERATOR = re.compile(rb"(?m)^(q|Q)$|" + NUMBERS + rb"(cm|Tm|Td)|/(F\d+) ([\d.]+) Tf|<(\w+)> Tj")


class Line(NamedTuple):
    """Its ends are in points from the sheet's left edge. `right` allows for the widest letter."""
    text: str
    left: float
    right: float


def sheets(pdf):
    """Gives each sheet as a list of its lines, in the order that they were drawn."""
    objects = dict(re.findall(rb"(?ms)^(\d+) 0 obj\n(.*?)\nendobj", pdf))

    def referred(body, key):
        return objects[re.search(key + rb" (\d+) 0 R", body)[1]]

    def stream(body):
        return zlib.decompressobj().decompress(body.split(b"stream\n", 1)[1])

    def lines(page):
        fonts = {name: letters(stream(referred(objects[number], b"/ToUnicode")))
                 for name, number in re.findall(rb"/(F\d+) (\d+) 0 R", page)}
        pieces = pieces_in(stream(referred(page, b"/Contents")), fonts)
        for _, group in itertools.groupby(pieces, lambda it: it[0]):
            line = [piece for _, piece in group]
            yield Line("".join(piece.text for piece in line), line[0].left, line[-1].right)

    return [list(lines(body)) for body in objects.values() if re.match(rb"<</Type /Page\n", body)]


def letters(table):
    """Gives the letters that a font's glyphs stand for."""
    found = {}
    pattern = rb"(?m)^<(\w+)> (?:<(\w+)> )?<(\w+)>$"
    for first, last, code in re.findall(pattern, table.split(b"endcodespacerange")[1]):
        text = bytes.fromhex(code.decode()).decode("utf-16-be")
        for step, glyph in enumerate(range(int(first, 16), int(last or first, 16) + 1)):
            found[glyph] = text[:-1] + chr(ord(text[-1]) + step)
    return found


def pieces_in(drawing, fonts):
    """Nothing is turned, so a transform is just a scale, and a shift across."""
    scale, shift, saved = 1, 0, []
    for word, numbers, move, name, points, glyphs in OPERATOR.findall(drawing):
        numbers = [float(number) for number in numbers.split()]
        if word == b"q":
            saved.append((scale, shift))
        elif word == b"Q":
            scale, shift = saved.pop()
        elif move == b"cm":
            scale, shift = scale * numbers[0], shift + scale * numbers[4]
        elif move == b"Tm":
            x, baseline = numbers[4:]
        elif move == b"Td":
            x += numbers[0]
        elif name:
            font, size = fonts[name], float(points)
        elif glyphs:
            text = "".join(font[int(code, 16)] for code in re.findall(rb".{4}", glyphs))
            left = shift + scale * x
            yield (baseline, size), Line(text, left, left + scale * size * len(text))
