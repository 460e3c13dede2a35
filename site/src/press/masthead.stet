// Sets the top of each page: the paper's name and its ears in front, and a plain folio inside.
import ./faces { Font }
import ./frame { Area, margin, page_width }
import ./lines { balance, widest }
import ./paper { Dials, Masthead }
import ./printing { Look, PrintedLine, print_lines }
import ./style { Align }
import ./words { measure }

const ear_width = 250

// The ears are the two small boxes beside the name.
pub const left_ear = Area { x: margin, y: 124, width: ear_width, height: 170 }
pub const right_ear = Area { ..left_ear, x: margin + page_width - ear_width }

pub const plate = Area {
  x: margin + ear_width + 36,
  y: 84,
  width: page_width - 2 * (ear_width + 36),
  height: 250,
}

pub const dateline = Area { x: margin, y: 356, width: page_width, height: 58 }
pub const folio = Area { ..dateline, y: 104, height: 70 }

pub data Top {
  name: List<PrintedLine>,
  motto: List<PrintedLine>,
  flash: List<PrintedLine>,
  dateline: List<PrintedLine>,
}

pub fn front(masthead: Masthead, dials: Dials) -> Top {
  period = style.period(dials.era)
  flash_font = if style.is_loud(dials) { period.loud_headline } else { period.label }
  details = [masthead.place[..], masthead.date].filter(text => not text.is_blank()).join(" • ")
  Top {
    name: fit(masthead.name, period.nameplate, 230, inset(plate, 20), :center),
    motto: fit(masthead.motto, Font { face: :serif_italic }, 32, inset(left_ear, 18), :center),
    flash: fit(
      flash(dials.loudness),
      flash_font,
      26 + 6 * dials.loudness,
      inset(right_ear, 22),
      :center,
    ),
    dateline: strip(
      dateline,
      period.label,
      "Vol. I, No. 1",
      (details, period.label, 27),
      period.price,
    ),
  }
}

pub fn inside(masthead: Masthead, dials: Dials, number: Int) -> List<PrintedLine> {
  period = style.period(dials.era)
  strip(folio, period.label, "Page {number}", (masthead.name, period.nameplate, 54), masthead.date)
}

table flash(loudness: Int) -> Str {
  1..=3 => "Morning Edition"
  4..=7 => "Souvenir Edition"
  8..=9 => "EXTRA!"
  else  => "EXTRA! EXTRA!"
}

// A line across the page, with something small at each end.
fn strip(
  area: Area,
  label: Font,
  left: Str,
  title: (Str, Font, Int),
  right: Str,
) -> List<PrintedLine> {
  (text, font, size) = title
  end = Area { ..area, x: area.x + 12, width: area.width / 5 }
  middle = Area { ..area, x: area.x + area.width / 4, width: area.width / 2 }
  fit(left, label, 24, end, :left)
    + fit(text, font, size, middle, :center)
    + fit(right, label, 24, Area { ..end, x: area.x + area.width - end.width - 12 }, :right)
}

fn inset(area: Area, length: Int) -> Area {
  Area {
    x: area.x + length,
    y: area.y + length,
    width: area.width - 2 * length,
    height: area.height - 2 * length,
  }
}

// Prints the text in the middle of an area, as large as it will go, up to `largest`.
fn fit(text: Str, font: Font, largest: Int, area: Area, align: Align) -> List<PrintedLine> {
  words = measure(text, font, 20_000)
  var look = Look { role: :notice, font, size: largest, align }
  loop {
    lines = balance(words, look.measure_of(area.width))
    leading = look.size * 11 / 10
    depth = lines.size * leading
    if look.size == 1 or (depth <= area.height and widest(lines) <= look.measure_of(area.width)) {
      baseline = area.y + (area.height - depth) / 2 + look.size * 22 / 25
      return print_lines(lines, look, area.x, baseline, area.width, leading)
    }

    look.size = look.size * 24 / 25
  }
}
