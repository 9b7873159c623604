"""Reads the text, and where it lies, from a PDF that Chromium has printed."""
import itertools
import re
import zlib
from typing import NamedTuple

NUMBERS = rb"((?:-?[\d.]+ )+)"
OPERATOR = re.compile(rb"(?m)^(q|Q)$|" + NUMBERS + rb"(cm|Tm)|/(F\d+) ([\d.]+) Tf|<(\w+)> Tj")


class Line(NamedTuple):
    """Its baseline is `y` points above the foot of the sheet, and its type `size` points high."""
    text: str
    y: float
    size: float


def sheets(pdf):
    """Gives each sheet as a list of its lines, in the order that they were drawn."""
    objects = dict(re.findall(rb"(?ms)^(\d+) 0 obj\n(.*?)\nendobj", pdf))

    def referred(body, key):
        return objects[re.search(key + rb" (\d+) 0 R", body)[1]]

    def stream(body):
        return zlib.decompressobj().decompress(body.split(b"stream\n", 1)[1])

    def lines(page):
        fonts = {name: letters(stream(referred(objects[number], b"/ToUnicode")))
                 for name, number in re.findall(rb"/(F\d+) (\d+) 0 R", page)}
        pieces = pieces_in(stream(referred(page, b"/Contents")), fonts)
        return [Line("".join(piece.text for piece in line), y, size)
                for (y, size), line in itertools.groupby(pieces, lambda it: (it.y, it.size))]

    return [lines(body) for body in objects.values() if re.match(rb"<</Type /Page\n", body)]


def letters(table):
    """Gives the letters that a font's glyphs stand for."""
    found = {}
    pattern = rb"(?m)^<(\w+)> (?:<(\w+)> )?<(\w+)>$"
    for first, last, code in re.findall(pattern, table.split(b"endcodespacerange")[1]):
        text = bytes.fromhex(code.decode()).decode("utf-16-be")
        for step, glyph in enumerate(range(int(first, 16), int(last or first, 16) + 1)):
            found[glyph] = text[:-1] + chr(ord(text[-1]) + step)
    return found


def pieces_in(drawing, fonts):
    """Nothing is turned, so a transform is just a vertical scale and shift."""
    scale, shift, saved = 1, 0, []
    for word, numbers, move, name, points, glyphs in OPERATOR.findall(drawing):
        numbers = [float(number) for number in numbers.split()]
        if word == b"q":
            saved.append((scale, shift))
        elif word == b"Q":
            scale, shift = saved.pop()
        elif move == b"cm":
            scale, shift = scale * numbers[3], shift + scale * numbers[5]
        elif move == b"Tm":
            baseline = numbers[5]
        elif name:
            font, size = fonts[name], float(points)
        elif glyphs:
            codes = re.findall(rb".{4}", glyphs)
            text = "".join(font[int(code, 16)] for code in codes)
            yield Line(text, shift + scale * baseline, abs(scale) * size)
