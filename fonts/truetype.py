"""Just enough of the TrueType format to measure a font's letters and write a subset of it."""
import struct

BORROWED = 0x8000  # This is added to the number of a glyph that's in a font's sibling.


def unpack(shape, data, at=0):
    return struct.unpack_from(">" + shape, data, at)


def pack(shape, *values):
    return struct.pack(">" + shape, *values)


def padded(data):
    return data + bytes(-len(data) % 4)


def patched(data, at, shape, value):
    new = pack(shape, value)
    return data[:at] + new + data[at + len(new):]


class Font:
    def __init__(self, path):
        data = path.read_bytes()
        entries = [unpack("4sIII", data, 12 + 16 * i) for i in range(unpack("H", data, 4)[0])]
        self.tables = {tag.decode(): data[at:at + size] for tag, _, at, size in entries}
        self.em = unpack("H", self.tables["head"], 18)[0]
        self.glyphs = self.read_characters()
        self.tightening = 0  # This is taken off the width of every glyph.
        self.sibling = None

    def borrow_from(self, sibling):
        """Takes the characters that this font lacks from another that's drawn to the same scale."""
        self.sibling = sibling
        self.glyphs = {code: BORROWED + glyph for code, glyph in sibling.glyphs.items()} | self.glyphs

    def read_characters(self):
        cmap = self.tables["cmap"]
        starts = [unpack("I", cmap, 8 + 8 * i)[0] for i in range(unpack("H", cmap, 2)[0])]
        by_format = {unpack("H", cmap, at)[0]: cmap[at:] for at in starts}
        return read_groups(by_format[12]) if 12 in by_format else read_segments(by_format[4])

    def advance(self, glyph):
        if glyph >= BORROWED:
            return self.sibling.advance(glyph - BORROWED)
        listed = unpack("H", self.tables["hhea"], 34)[0]
        width = unpack("H", self.tables["hmtx"], 4 * min(glyph, listed - 1))[0]
        return max(width - self.tightening, 0)

    def reach(self, glyph):
        """Returns how far a glyph's ink goes above the baseline, and how far below it."""
        outline = self.outline(glyph)
        bottom, _, top = unpack("3h", outline, 4) if outline else (0, 0, 0)
        return max(top, 0), max(-bottom, 0)

    def outline(self, glyph):
        if glyph >= BORROWED:
            return unhinted(self.sibling.outline(glyph - BORROWED))
        if unpack("H", self.tables["head"], 50)[0]:
            start, end = unpack("II", self.tables["loca"], 4 * glyph)
        else:
            start, end = (2 * half for half in unpack("HH", self.tables["loca"], 2 * glyph))
        return self.tables["glyf"][start:end]

    def subset(self, name, glyphs):
        """Returns a font file that draws each character code in `glyphs` with that glyph."""
        kept = [0] + [glyphs[code] for code in sorted(glyphs)]
        outlines, offsets, metrics = b"", [0], b""
        for glyph in kept:  # An accented letter adds its parts to the list as it's reached.
            outline = renumber_parts(self.outline(glyph), kept, glyph & BORROWED)
            outlines += padded(outline)
            offsets.append(len(outlines))
            metrics += pack("Hh", self.advance(glyph), unpack("h", outline, 2)[0] if outline else 0)
        head = patched(self.tables["head"], 18, "H", self.em)
        copied = [tag for tag in ["OS/2", "cvt ", "fpgm", "prep"] if tag in self.tables]
        return font_file({tag: self.tables[tag] for tag in copied} | {
            "cmap": character_table(sorted(glyphs)),
            "glyf": outlines,
            "head": patched(patched(head, 8, "I", 0), 50, "H", 1),
            "hhea": patched(self.tables["hhea"], 34, "H", len(kept)),
            "hmtx": metrics,
            "loca": pack(f"{len(offsets)}I", *offsets),
            "maxp": patched(self.tables["maxp"], 4, "H", len(kept)),
            "name": name_table(name),
            "post": pack("I", 0x30000) + bytes(28),
        })


def read_groups(table):
    groups = [unpack("III", table, 16 + 12 * i) for i in range(unpack("I", table, 12)[0])]
    return {code: glyph + code - low for low, high, glyph in groups for code in range(low, high + 1)}


def read_segments(table):
    size, glyphs = unpack("H", table, 6)[0], {}
    for at in range(0, size, 2):
        high = unpack("H", table, 14 + at)[0]
        low, delta, offset = (unpack("H", table, 16 + n * size + at)[0] for n in (1, 2, 3))
        for code in range(low, min(high + 1, 0xFFFF)):
            listed_at = 16 + 3 * size + at + offset + 2 * (code - low)
            glyphs[code] = ((unpack("H", table, listed_at)[0] if offset else code) + delta) % 65536
    return glyphs


def places_of_parts(outline):
    at, has_more = 10, bool(outline) and unpack("h", outline)[0] < 0
    while has_more:
        yield at
        flags = unpack("H", outline, at)[0]
        scale_size = 2 if flags & 0x8 else 4 if flags & 0x40 else 8 if flags & 0x80 else 0
        at += (8 if flags & 0x1 else 6) + scale_size
        has_more = flags & 0x20


def renumber_parts(outline, kept, first_glyph):
    for at in places_of_parts(outline):
        part = first_glyph + unpack("H", outline, at + 2)[0]
        if part not in kept:
            kept.append(part)
        outline = patched(outline, at + 2, "H", kept.index(part))
    return outline


def unhinted(outline):
    """A glyph's hints call on its own font's program, so they can't go with it to another."""
    for at in places_of_parts(outline):
        outline = patched(outline, at, "H", unpack("H", outline, at)[0] & ~0x100)
    contours = unpack("h", outline)[0] if outline else 0
    if contours <= 0:
        return outline
    at = 10 + 2 * contours
    return outline[:at] + bytes(2) + outline[at + 2 + unpack("H", outline, at)[0]:]


def character_table(codes):
    groups = b"".join(pack("III", code, code, i + 1) for i, code in enumerate(codes))
    return pack("HHHHI HHIII", 0, 1, 3, 10, 12, 12, 0, 16 + len(groups), 0, len(codes)) + groups


def name_table(name):
    text, kinds = name.encode("utf-16-be"), [1, 4]
    records = b"".join(pack("6H", 3, 1, 0x409, kind, len(text), 0) for kind in kinds)
    return pack("HHH", 0, len(kinds), 6 + len(records)) + records + text


def font_file(tables):
    level = len(tables).bit_length() - 1
    header = pack("IHHHH", 0x10000, len(tables), 16 << level, level, 16 * len(tables) - (16 << level))
    body, start = b"", 12 + 16 * len(tables)
    for tag in sorted(tables):
        data = padded(tables[tag])
        checksum = sum(unpack(f"{len(data) // 4}I", data)) % 2**32
        header += pack("4sIII", tag.encode(), checksum, start + len(body), len(tables[tag]))
        body += data
    return header + body
