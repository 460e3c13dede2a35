"""Writes the page's own fonts, and the sizes of the letters in every face that it sets.

    python3 fonts/make.py FOLDER

FOLDER has the DejaVu and Liberation fonts somewhere in it. Liberation is only measured: it has the
same widths as Times New Roman and Arial, which most readers have already.
"""
import math
import pathlib
import string
import sys

from truetype import Font

SITE = pathlib.Path(__file__).parent.parent / "site"
LATIN = [*range(0x20, 0x7F), *range(0xA1, 0x180), *map(ord, "–—‘’“”•…€")]

# Today's Greek, Cyrillic and Vietnamese, with their signs and accents. A face may lack any of them.
ALPHABETS = [0x37E, *range(0x384, 0x3CF), *range(0x400, 0x460), *range(0x48A, 0x526)]
ALPHABETS += [*range(0x1EA0, 0x1EFA), *map(ord, "ƠơƯưʼ„№₫₴₽")]
ALPHABETS += [*range(0x300, 0x305), 0x306, 0x308, 0x309, 0x31B, 0x323]
CODES = sorted(LATIN + ALPHABETS)
LACKING = -1
BOLD_FRAKTUR_A = 0x1D56C

# A browser may borrow these from another font: rarer Latin letters, punctuation and signs. The two
# marks that may be drawn as emoji are left out.
BORROWED = [*range(0x180, 0x2BD), *range(0x1E00, 0x1F00), *range(0x2010, 0x20C0)]
BORROWED += map(ord, "™ﬀﬁﬂﬃﬄ")
BORROWED = [code for code in BORROWED + ALPHABETS if code not in LATIN and chr(code) not in "‼⁉"]

# These are in the order of the Face table in site/src/press/faces.stet.
FACES = {
    "serif": "LiberationSerif-Regular",
    "serif_italic": "LiberationSerif-Italic",
    "serif_bold": "LiberationSerif-Bold",
    "serif_bold_italic": "LiberationSerif-BoldItalic",
    "sans": "LiberationSans-Regular",
    "sans_bold": "LiberationSans-Bold",
    "sans_bold_italic": "LiberationSans-BoldItalic",
    "slab": "DejaVuSerifCondensed-Bold",
    "poster": "DejaVuSansCondensed-Bold",
    "blackletter": "DejaVuMathTeXGyre",
    "spare_serif": "DejaVuSerif",
    "spare_serif_bold": "DejaVuSerifCondensed-Bold",
    "spare_serif_bold_italic": "DejaVuSerifCondensed-BoldItalic",
    "spare_sans_bold": "DejaVuSansCondensed-Bold",
    "spare_sans_bold_italic": "DejaVuSansCondensed-BoldOblique",
}

# A spare face is scaled until its capitals are as tall as its Liberation face's, in thousandths. Its
# widths are then narrowed to a percentage, at which its stems are as thick too.
SPARES = {
    "spare_serif": (655, 100),
    "spare_serif_bold": (655, 100),
    "spare_serif_bold_italic": (655, 95),
    "spare_sans_bold": (688, 91),
    "spare_sans_bold_italic": (688, 91),
}


def glyphs_of(face, font):
    codes = LATIN if face == "blackletter" else CODES
    glyphs = {code: font.glyphs[code] for code in codes if font.glyphs.get(code)}
    if face == "blackletter":
        for i, letter in enumerate(string.ascii_uppercase + string.ascii_lowercase):
            glyphs[ord(letter)] = font.glyphs[BOLD_FRAKTUR_A + i]
    return glyphs


def reach(font, glyph):
    return [math.ceil(1000 * length / font.em) for length in font.reach(glyph)]


def write_table(name, rows):
    lines = [" ".join(map(str, row)) + "\n" for row in rows]
    (SITE / "src" / "press" / name).write_text("".join(lines))


def width(font, glyphs, code, percent):
    if code not in glyphs and code not in LATIN:
        return LACKING
    return round(10 * percent * font.advance(glyphs.get(code, 0)) / font.em)


def main(folder):
    def load(file):
        return Font(next(folder.rglob(file + ".ttf")))

    widths, reaches, borrowed = [CODES], [], {}
    for face, file in FACES.items():
        font = load(file)
        if face not in SPARES:
            for code in filter(font.glyphs.get, BORROWED):
                known = borrowed.get(code, [0, 0])
                borrowed[code] = [*map(max, known, reach(font, font.glyphs[code]))]
        if face == "blackletter":  # These letters were spaced for formulas, and not for words.
            font.tightening = font.em * 85 // 1000
        if file.startswith("DejaVuSerif"):  # It lacks some letters of the rarer languages.
            font.borrow_from(load(file.replace("Serif", "Sans").replace("Italic", "Oblique")))
        capital_height, percent = SPARES.get(face, (None, 100))
        if capital_height:
            font.em = math.ceil(1000 * font.reach(font.glyphs[ord("H")])[0] / capital_height)
        glyphs = glyphs_of(face, font)
        widths.append([width(font, glyphs, code, percent) for code in CODES])
        reaches += zip(*(reach(font, glyphs.get(code, 0)) for code in CODES))
        if file.startswith("DejaVu"):
            subset = font.subset(f"Front Page {face.replace('_', ' ').title()}", glyphs)
            (SITE / "fonts" / f"{face}.ttf").write_bytes(subset)
    write_table("widths.txt", widths)
    write_table("reaches.txt", reaches)
    write_table("borrowed.txt", zip(*([code, *borrowed[code]] for code in sorted(borrowed))))


main(pathlib.Path(sys.argv[1]))
