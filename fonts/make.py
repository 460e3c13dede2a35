"""Writes the page's three display fonts, and the sizes of the letters in every face that it sets.

    python3 fonts/make.py FOLDER

FOLDER has the DejaVu and Liberation fonts somewhere in it. Liberation is only measured: it has the
same widths as Times New Roman and Arial, which most readers have already.
"""
import math
import pathlib
import string
import sys

from truetype import Font

SITE = pathlib.Path(__file__).parent.parent / "site"
CODES = sorted([*range(0x20, 0x7F), *range(0xA1, 0x180), *map(ord, "–—‘’“”•…€")])
BOLD_FRAKTUR_A = 0x1D56C

# A browser may borrow these from another font: rarer Latin letters, punctuation and signs. The two
# marks that may be drawn as emoji are left out.
BORROWED = [*range(0x180, 0x2BD), *range(0x1E00, 0x1F00), *range(0x2010, 0x20C0)]
BORROWED += map(ord, "™ﬀﬁﬂﬃﬄ")
BORROWED = [code for code in BORROWED if code not in CODES and chr(code) not in "‼⁉"]

# These are in the order of the Face table in site/src/press/faces.stet.
FACES = {
    "serif": "LiberationSerif-Regular",
    "serif_italic": "LiberationSerif-Italic",
    "serif_bold": "LiberationSerif-Bold",
    "serif_bold_italic": "LiberationSerif-BoldItalic",
    "sans": "LiberationSans-Regular",
    "sans_bold": "LiberationSans-Bold",
    "sans_bold_italic": "LiberationSans-BoldItalic",
    "slab": "DejaVuSerifCondensed-Bold",
    "poster": "DejaVuSansCondensed-Bold",
    "blackletter": "DejaVuMathTeXGyre",
}


def glyphs_of(face, font):
    glyphs = {code: font.glyphs[code] for code in CODES if code in font.glyphs}
    if face == "blackletter":
        for i, letter in enumerate(string.ascii_uppercase + string.ascii_lowercase):
            glyphs[ord(letter)] = font.glyphs[BOLD_FRAKTUR_A + i]
    return glyphs


def reach(font, glyph):
    return [math.ceil(1000 * length / font.em) for length in font.reach(glyph)]


def write_table(name, rows):
    lines = [" ".join(map(str, row)) + "\n" for row in rows]
    (SITE / "src" / "press" / name).write_text("".join(lines))


def main(folder):
    widths, reaches, borrowed = [CODES], [], {}
    for face, file in FACES.items():
        font = Font(next(folder.rglob(file + ".ttf")))
        if face == "blackletter":  # These letters were spaced for formulas, and not for words.
            font.tightening = font.em * 85 // 1000
        glyphs = glyphs_of(face, font)
        widths.append([round(1000 * font.advance(glyphs.get(code, 0)) / font.em) for code in CODES])
        reaches += zip(*(reach(font, glyphs.get(code, 0)) for code in CODES))
        for code in filter(font.glyphs.get, BORROWED):
            borrowed[code] = [*map(max, borrowed.get(code, [0, 0]), reach(font, font.glyphs[code]))]
        if file.startswith("DejaVu"):
            subset = font.subset(f"Front Page {face.title()}", glyphs)
            (SITE / "fonts" / f"{face}.ttf").write_bytes(subset)
    write_table("widths.txt", widths)
    write_table("reaches.txt", reaches)
    write_table("borrowed.txt", zip(*([code, *borrowed[code]] for code in sorted(borrowed))))


main(pathlib.Path(sys.argv[1]))
