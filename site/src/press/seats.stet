// Finds each greeting a box, in the space that the stories have left.
import ./card { Format }
import ./frame { Frame }
import ./grid { Grid, Rect }
import ./page { Page }
import ./slots { shallowest_box }

pub data Seat { page: Size, rect: Rect }

// This is what it means for a greeting to fit a space.
pub spec fn fits(formats: [Format], rect: Rect) -> Bool {
  any format in formats { rect.span == format.span and rect.height >= format.height }
}

pub fn seats_on(number: Int, seats: [Seat]) -> List<Rect> {
  seats.filter(seat => seat.page == number).map(seat => seat.rect)
}

// `wanted` has the formats of each greeting. They choose in turn, each on the first page that has
// room for it, which may be after the last of `pages`.
pub fn seat_all(wanted: [List<Format>], pages: [Page], front: Frame) -> List<Seat> {
  var seats = List<Seat>()
  for formats in wanted { seats.push(first_seat(formats, seats, pages, front)) }
  seats
}

fn first_seat(formats: [Format], ahead: [Seat], pages: [Page], front: Frame) -> Seat {
  var number: Size = 1
  loop {
    news: List<Rect> = if pages.get(number - 1) is some(page) { page.taken } else { [] }
    (grid, taken) = (front.for_page(number).grid(), news + seats_on(number, ahead))
    if best_gap(formats, grid, taken) is some(gap) {
      return Seat { page: number, rect: grown(gap, grid, taken) }
    }

    if number > 1 and taken.is_empty() { panic("a greeting doesn't fit on an empty page") }
    number += 1
  }
}

// The highest place for the best format that has one.
fn best_gap(formats: [Format], grid: Grid, taken: [Rect]) -> Rect? {
  for format in formats {
    if highest_place(format, grid, taken) is some(gap) { return gap }
  }

  none
}

fn highest_place(format: Format, grid: Grid, taken: [Rect]) -> Rect? {
  var highest: Rect? = none
  for column in 0..grid.columns {
    gap = grid.highest_gap(taken, column, format.span, max(format.height, 1)) else continue
    if highest is not some(it) or gap.top < it.top { highest = gap }
  }

  highest
}

// A box takes up a sliver under it, which would be too shallow for another.
fn grown(rect: Rect, grid: Grid, taken: [Rect]) -> Rect {
  room = grid.rows_below(taken, rect)
  if room < shallowest_box { Rect { ..rect, height: rect.height + room } } else { rect }
}
