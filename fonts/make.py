"""Writes the page's three display fonts, and the letter widths of every face that it sets.

    python3 fonts/make.py FOLDER

FOLDER has the DejaVu and Liberation fonts somewhere in it. Liberation is only measured: it has the
same widths as Times New Roman and Arial, which most readers have already.
"""
import pathlib
import string
import sys

from truetype import Font

SITE = pathlib.Path(__file__).parent.parent / "site"
CODES = sorted([*range(0x20, 0x7F), *range(0xA1, 0x180), *map(ord, "–—‘’“”•…€")])
BOLD_FRAKTUR_A = 0x1D56C

# These are in the order of the Face table in site/src/press/faces.stet.
FACES = {
    "serif": "LiberationSerif-Regular",
    "serif_italic": "LiberationSerif-Italic",
    "serif_bold": "LiberationSerif-Bold",
    "serif_bold_italic": "LiberationSerif-BoldItalic",
    "sans": "LiberationSans-Regular",
    "sans_bold": "LiberationSans-Bold",
    "sans_bold_italic": "LiberationSans-BoldItalic",
    "slab": "DejaVuSerifCondensed-Bold",
    "poster": "DejaVuSansCondensed-Bold",
    "blackletter": "DejaVuMathTeXGyre",
}


def glyphs_of(face, font):
    glyphs = {code: font.glyphs[code] for code in CODES if code in font.glyphs}
    if face == "blackletter":
        for i, letter in enumerate(string.ascii_uppercase + string.ascii_lowercase):
            glyphs[ord(letter)] = font.glyphs[BOLD_FRAKTUR_A + i]
    return glyphs


def main(folder):
    rows = [CODES]
    for face, file in FACES.items():
        font = Font(next(folder.rglob(file + ".ttf")))
        if face == "blackletter":  # These letters were spaced for formulas, and not for words.
            font.tightening = font.em * 85 // 1000
        glyphs = glyphs_of(face, font)
        rows.append([round(1000 * font.advance(glyphs.get(code, 0)) / font.em) for code in CODES])
        if file.startswith("DejaVu"):
            subset = font.subset(f"Front Page {face.title()}", glyphs)
            (SITE / "fonts" / f"{face}.ttf").write_bytes(subset)
    lines = [" ".join(map(str, row)) + "\n" for row in rows]
    (SITE / "src" / "press" / "widths.txt").write_text("".join(lines))


main(pathlib.Path(sys.argv[1]))
