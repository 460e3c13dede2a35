// Sets the weather and the advertisements in their slots, with as much of each as there's room for.
import random
import ./boxes { Part, depth_of, inner_width, inset, part_of, print_parts, top_inset }
import ./faces { Font }
import ./frame { Area, Frame }
import ./grid { Rect, are_apart }
import ./inventions { Blurb, is_wanted, weather_title }
import ./page { Page }
import ./paper { Choices, Emblem, Era }
import ./printing { Look, PrintedLine, print_line }
import ./seats { Seat, seats_on }
import ./slots { Slot, panels, slots }
import ./style
import ./typed { has_words }
import ./words { measure_uncut, spell, width_of }

// What's in a filler is placed from the corner of its `area`. It may only have part of its blurb.
pub data Filler {
  slot: Slot,
  area: Area,
  blurb: Blurb? = none,
  lines: List<PrintedLine> = [],
  emblem: (Emblem, Area)? = none,
}

// A strip that has no room for its blurb only has stars, which a reader doesn't take for one.
pub fn Filler.shown_blurb(self) -> Blurb? {
  if @lines.all(line => spell(line.words).trim() == stars) { none } else { @blurb }
}

const stars = "* * *"

// No filler has space that a story or a greeting has.
pub spec fn are_in_holes(fillers: [List<Filler>], seats: [Seat], pages: [Page]) -> Bool {
  opaque
  every i, page in pages {
    every filler in fillers[i] { is_vacant(filler.slot.rect, seats, page) }
  }
}

spec fn is_vacant(rect: Rect, seats: [Seat], page: Page) -> Bool {
  opaque
  page.grid.is_free(page.taken, rect)
    and every seat in seats { seat.page != page.number or are_apart(seat.rect, rect) }
}

// Nothing on a page is struck out or switched off, and nothing is there twice.
pub spec fn keep_to(choices: Choices, fillers: [Filler]) -> Bool {
  (every filler in fillers { is_allowed(filler, choices) }) and every later in 0..fillers.size {
    every earlier in 0..later {
      fillers[later].blurb is none or fillers[later].blurb?.title != fillers[earlier].blurb?.title
    }
  }
}

spec fn is_allowed(filler: Filler, choices: Choices) -> Bool {
  match filler.blurb {
    some(blurb) => not choices.struck_out.has(blurb.title)
      and if blurb.title == weather_title {
        choices.has_weather
      } else {
        choices.has_advertisements
      }
    none => if filler.slot.kind == :guest_book {
      choices.has_guest_book
    } else {
      filler.lines.is_empty()
    }
  }
}

// Returns each page's fillers.
pub fn plug(
  pages: [Page],
  seats: [Seat],
  front: Frame,
  era: Era,
  choices: Choices,
  seed: Int,
) -> List<List<Filler>> {
  claim result.size == pages.size
  claim are_in_holes(result, seats, pages)
  claim every fillers in result { keep_to(choices, fillers) }

  var rng = random.new(seed)
  var supply = Supply {
    weather: inventions.weather(choices.scale, edit rng),
    advertisements: inventions.advertisements(era, edit rng),
  }

  var plugged = List<List<Filler>>()
  for page in pages {
    plugged.push(plug_page(page, seats, front.for_page(page.number), era, choices, edit supply))
  }

  plugged
}

data Supply { weather: Blurb?, advertisements: List<Blurb>, used: Size = 0 }

// A blurb that can't be printed still has its turn, and a spare from the end stands in for it. So
// striking one out leaves the others where they were.
fn Supply.next(edit self, suits_weather: Bool, choices: Choices, on_page: [Filler]) -> Blurb? {
  claim if result is some(blurb) { may_print(blurb, choices, on_page) }

  due = @next_in_turn(suits_weather)
  if may_print(due, choices, on_page) { return due }
  @advertisements.last_where(spare => may_print(spare, choices, on_page))
}

fn Supply.next_in_turn(edit self, suits_weather: Bool) -> Blurb {
  if suits_weather and @weather.take() is some(weather) { return weather }
  @used += 1
  @advertisements[(@used - 1) % @advertisements.size]
}

fn may_print(blurb: Blurb, choices: Choices, on_page: [Filler]) -> Bool {
  is_wanted(blurb.title, choices) and on_page.all(other => other.blurb?.title != blurb.title)
}

// The weather needs this many rows to show its forecast.
const weather_rows = 7

fn plug_page(
  page: Page,
  seats: [Seat],
  frame: Frame,
  era: Era,
  choices: Choices,
  edit supply: Supply,
) -> List<Filler> {
  claim every filler in result { is_vacant(filler.slot.rect, seats, page) }
  claim keep_to(choices, result)

  taken = page.taken + seats_on(page.number, seats)
  open = slots(page.grid, taken, choices.has_guest_book)

  // Greetings take the turns of the advertisements that they displace, so that the rest stay.
  supply.used += max(slots(page.grid, page.taken, choices.has_guest_book).size - open.size, 0)
  best_rows = min(open.map(slot => slot.rect.height).max() else 0, weather_rows)
  var fillers = List<Filler>()
  for slot in open {
    // Each blurb is tested against the choices and the page so far.
    invariant keep_to(choices, fillers)

    area = frame.area(slot.rect)
    if slot.kind == :guest_book {
      lines = guest_book(choices.guest_book_title, area, frame, era)
      fillers.push(Filler { slot, area, lines })
      continue
    }

    blurb = supply.next(slot.rect.height >= best_rows, choices, fillers) else continue
    (lines, emblem) = if slot.kind == :strip {
      (one_liner(blurb, area, frame), none)
    } else {
      display(blurb, area, frame, title_font(era, supply.used))
    }

    fillers.push(Filler { slot, area, blurb, lines, emblem })
  }

  left_over = panels(page.grid, taken + fillers.map(filler => filler.slot.rect))
  fillers + left_over.map(slot => Filler { slot, area: frame.area(slot.rect) })
}

fn title_font(era: Era, turn: Int) -> Font {
  period = style.period(era)
  fonts = [
    period.label,
    Font { face: :slab, stretch: 90 },
    period.other_headline,
    period.loud_headline,
  ]
  fonts[turn % fonts.size]
}

fn notice(font: Font, size: Int) -> Look { Look { role: :notice, font, size } }

fn display(
  blurb: Blurb,
  area: Area,
  frame: Frame,
  font: Font,
) -> (List<PrintedLine>, (Emblem, Area)?) {
  (width, height) = (inner_width(frame, area.width), area.height - top_inset(frame) - inset(frame))
  parts = parts_that_fit(blurb, font, frame.text_size, width, height)
  depth = depth_of(parts, width)
  emblem_size = min(height - depth, 4 * frame.text_size)
  has_emblem = emblem_size >= frame.text_size * 3 / 2
  above = if has_emblem { emblem_size } else { 0 }
  top = top_inset(frame) + (height - depth - above) / 2
  place = Area {
    x: (area.width - emblem_size) / 2,
    y: top,
    width: emblem_size,
    height: emblem_size,
  }

  (
    print_parts(parts, inset(frame), top + above, width),
    if has_emblem { (blurb.emblem, place) } else { none },
  )
}

// Makes the type smaller, and then leaves off the last part, until what's left fits.
fn parts_that_fit(blurb: Blurb, font: Font, text_size: Int, width: Int, height: Int) -> List<Part> {
  for count in [3, 2, 1] {
    for percent in [100, 88, 76] {
      size = text_size * percent / 100
      parts = [
        part_of(blurb.title, notice(font, size * 6 / 5), width),
        part_of(blurb.text, notice(Font { face: :serif }, size * 19 / 20), width),
        part_of(blurb.sign_off, notice(Font { face: :serif_bold_italic }, size * 17 / 20), width),
      ]

      if depth_of(parts[..count], width) <= height { return parts[..count] }
    }
  }

  []
}

fn one_liner(blurb: Blurb, area: Area, frame: Frame) -> List<PrintedLine> {
  look = notice(Font { face: :serif_italic }, frame.text_size * 17 / 20)
  y = (area.height + look.size) / 2
  for text in ["{blurb.title}: {blurb.text}", "{blurb.title}: {blurb.sign_off}", stars] {
    words = measure_uncut(text, look.font)
    if width_of(words) <= look.measure_of(area.width) {
      return [print_line(words, look, 0, y, area.width)]
    }
  }

  []
}

pub const usual_book_title = "Signed by Those Present"

fn guest_book(chosen_title: Str, area: Area, frame: Frame, era: Era) -> List<PrintedLine> {
  width = area.width - 2 * frame.text_size
  title = if has_words(chosen_title) { chosen_title } else { usual_book_title }
  var look = notice(style.period(era).other_headline, frame.text_size * 7 / 4)

  // A long title shrinks to the depth of the usual one, which is clear of the lines to write on.
  room = depth_of([part_of(usual_book_title, look, width)], width)
  while depth_of([part_of(title, look, width)], width) > room { look.size -= 1 }

  invitation = part_of(
    "Readers are invited to leave a name and a kind word.",
    notice(Font { face: :serif_italic }, frame.text_size),
    width,
  )

  parts = [part_of(title, look, width), invitation]
  print_parts(parts, frame.text_size, frame.leading() * 3 / 2, width)
}
