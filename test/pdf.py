"""Reads the words back from a PDF that Chromium has printed. It isn't meant for any other."""
import re
import zlib


def stream_of(body):
    start = body.index(b"stream\n") + len(b"stream\n")
    return zlib.decompress(body[start:]).decode("latin-1")


def letters_of(table):
    """Maps a font's glyphs to their text. A row of its table is one glyph, or a range of them."""
    letters = {}
    rows = table.split("endcodespacerange")[1]
    for first, last, text in re.findall(r"^<(\w+)>(?: <(\w+)>)? <(\w+)>$", rows, re.M):
        for step in range(int(last or first, 16) - int(first, 16) + 1):
            codes = bytes.fromhex(f"{int(text, 16) + step:0{len(text)}x}")
            letters[int(first, 16) + step] = codes.decode("utf-16-be")
    return letters


def page_count(pdf):
    return pdf.count(b"/Type /Page\n")


def words_in(pdf):
    """Returns every word, in the order in which it was drawn."""
    objects = dict(re.findall(rb"(\d+) 0 obj\n(.*?)\nendobj\n", pdf, re.S))
    fonts = {
        f"F{int(number)}": letters_of(stream_of(objects[table[1]]))
        for number, body in objects.items()
        if (table := re.search(rb"/ToUnicode (\d+)", body))
    }

    def text_of(number):
        text = ""
        steps = r"/(F\d+) [\d.]+ Tf$|<(\w+)> Tj$|^/X(\d+) Do$|^ET$"
        for font, glyphs, form in re.findall(steps, stream_of(objects[number]), re.M):
            if font:
                letters = fonts[font]
            elif glyphs:
                text += "".join(letters[int(glyph, 16)] for glyph in re.findall("....", glyphs))
            else:
                text += text_of(form.encode()) if form else " "
        return text

    return " ".join(map(text_of, re.findall(rb"/Contents (\d+) 0 R", pdf))).split()
