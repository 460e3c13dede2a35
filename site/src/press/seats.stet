// Finds each greeting a box, in the space that the stories have left.
import ./card { Format }
import ./frame { Frame }
import ./grid { Grid, Rect, are_apart }
import ./page { Page }
import ./slots { shallowest_box }

pub data Seat { page: Size, rect: Rect }

// This is what it means for a greeting to fit a space.
pub spec fn fits(formats: [Format], rect: Rect) -> Bool {
  any format in formats { rect.span == format.span and rect.height >= format.height }
}

// There are no stories on the pages after the news has ended.
pub spec fn news_on(number: Int, pages: [Page]) -> [Rect] {
  if pages.get(number - 1) is some(page) { page.taken } else { [] }
}

// No story has this space, and nor has any of these greetings.
pub spec fn is_spare(number: Int, rect: Rect, ahead: [Seat], pages: [Page], front: Frame) -> Bool {
  front.for_page(number).grid().is_free(news_on(number, pages), rect)
    and every seat in ahead { seat.page != number or are_apart(seat.rect, rect) }
}

// The greeting fits its box, and would fit nothing that those ahead of it left on an earlier page.
pub spec fn is_fair(
  seat: Seat,
  formats: [Format],
  ahead: [Seat],
  pages: [Page],
  front: Frame,
) -> Bool {
  seat.page > 0
    and fits(formats, seat.rect)
    and is_spare(seat.page, seat.rect, ahead, pages, front)
    and every number in 1..seat.page {
      every rect: Rect {
        not (fits(formats, rect) and is_spare(number, rect, ahead, pages, front))
      }
    }
}

pub fn seats_on(number: Int, seats: [Seat]) -> List<Rect> {
  seats.filter(seat => seat.page == number).map(seat => seat.rect)
}

// `wanted` has the formats of each greeting. They choose in turn, each on the first page that has
// room for it, which may be after the last of `pages`.
pub fn seat_all(wanted: [List<Format>], pages: [Page], front: Frame) -> List<Seat> {
  claim result.size == wanted.size
  claim every i, seat in result { is_fair(seat, wanted[i], result[..i], pages, front) }

  var seats = List<Seat>()
  for formats in wanted { seats.push(first_seat(formats, seats, pages, front)) }
  seats
}

fn first_seat(formats: [Format], ahead: [Seat], pages: [Page], front: Frame) -> Seat {
  claim is_fair(result, formats, ahead, pages, front)

  var number: Size = 1
  loop {
    news: List<Rect> = if pages.get(number - 1) is some(page) { page.taken } else { [] }
    (grid, taken) = (front.for_page(number).grid(), news + seats_on(number, ahead))
    if best_gap(formats, grid, taken) is some(gap) {
      return Seat { page: number, rect: grown(gap, grid, taken) }
    }

    if number > 1 and taken.is_empty() { panic("a greeting doesn't fit on an empty page") }
    number += 1
  }
}

// The highest place for the best format that has one.
fn best_gap(formats: [Format], grid: Grid, taken: [Rect]) -> Rect? {
  claim if result is some(gap) { grid.is_free(taken, gap) and fits(formats, gap) }
  claim every rect: Rect {
    if result is none { not (grid.is_free(taken, rect) and fits(formats, rect)) }
  }

  for format in formats {
    if highest_place(format, grid, taken) is some(gap) { return gap }
  }

  none
}

fn highest_place(format: Format, grid: Grid, taken: [Rect]) -> Rect? {
  claim if result is some(gap) {
    grid.is_free(taken, gap) and gap.span == format.span and gap.height >= format.height
  }

  claim every rect: Rect {
    if result is none and rect.span == format.span and rect.height >= format.height {
      not grid.is_free(taken, rect)
    }
  }

  var highest: Rect? = none
  for column in 0..grid.columns {
    invariant every rect: Rect {
      if highest is none and rect.column < column and rect.span == format.span {
        rect.height < format.height or not grid.is_free(taken, rect)
      }
    }

    gap = grid.highest_gap(taken, column, format.span, max(format.height, 1)) else continue
    if highest is not some(it) or gap.top < it.top { highest = gap }
  }

  highest
}

// A box takes up a sliver under it, which would be too shallow for another.
fn grown(rect: Rect, grid: Grid, taken: [Rect]) -> Rect {
  room = grid.rows_below(taken, rect)
  if room < shallowest_box { Rect { ..rect, height: rect.height + room } } else { rect }
}
