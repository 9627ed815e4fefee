"""Reads the words from a PDF that Chromium printed. It knows no other kind."""
import re
import unicodedata
import zlib


def pages(pdf):
    """Each page's text, in the order that it's drawn."""
    objects = dict(re.findall(rb"(\d+) 0 obj\n(.*?)\nendobj", pdf, re.S))

    def linked(owner, name):
        return objects[re.search(rb"/" + name + rb" (\d+) 0 R", owner)[1]]

    def text_of(page):
        text = ""
        steps = re.findall(r"/(F\d+) [\d.]+ Tf|<(\w+)> Tj", stream_of(linked(page, b"Contents")))
        for font, glyphs in steps:
            if font:
                letters = letters_of(stream_of(linked(linked(page, font.encode()), b"ToUnicode")))
            text += "".join(letters.get(int(glyph, 16), "") for glyph in re.findall("....", glyphs))
        return unicodedata.normalize("NFKC", text)

    return [text_of(it) for it in objects.values() if it.startswith(b"<</Type /Page\n")]


def stream_of(owner):
    data = re.search(rb"stream\n(.*)\nendstream", owner, re.S)[1]
    return (zlib.decompress(data) if b"/FlateDecode" in owner else data).decode("latin-1")


def letters_of(table):
    """What each of a font's glyphs stands for."""
    letters = {}
    for line in table.split("endcodespacerange")[1].splitlines():
        match re.findall(r"<(\w+)>", line):
            case [glyph, letter]:
                letters[int(glyph, 16)] = bytes.fromhex(letter).decode("utf-16-be")
            case [first, last, letter]:
                for step in range(int(last, 16) - int(first, 16) + 1):
                    letters[int(first, 16) + step] = chr(int(letter, 16) + step)
    return letters
