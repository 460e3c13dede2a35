// Holds pinned stories in their places on the front page.
import ./draft { most_padding }
import ./grid { Grid, Rect, are_apart }
import ./manuscript { Manuscript }
import ./need { Need, Rest }
import ./page { Block, Page }
import ./paper { Pin }

// How much of a story a block has to hold: all of it, or enough to begin with.
type Portion = all | beginning

// Where a story may go: in any free space, or only where that leaves the lead room to begin.
type Space = any_free | sparing_lead

// A front page that has just the pinned stories. Where two pins clash, the older one has its way.
// A pin that would crowd out the lead gives way, and has what's left when the others are in place.
pub fn pinned_front(pins: [Pin], stories: [Manuscript], needs: List<Need>, grid: Grid) -> Page {
  claim result.needs.value == needs and result.before.all(count => count == 0)
  claim result.number == 1 and result.grid == grid

  // No pin moves or gives way without a reason.
  spec can_stay = can_all_stay(pins, stories, needs, grid)
  claim if can_stay { are_as_pinned(result.blocks, pins, stories) }

  var page = Page.front(grid, needs), giving_way = List<(Pin, Size)>()
  for at, pin in pins {
    invariant if can_stay {
      giving_way.is_empty() and are_as_pinned(page.blocks, pins[..at], stories)
    }

    // A pin only holds a story's first block, though a file may have several for one story.
    if pins[..at].any(older => older.id == pin.id) { continue }

    rank = stories.find_where(story => story.id == pin.id) else continue
    prove if can_stay { stays(pin, rank, page) } by {
      next_pin_stays(pins, at, rank, stories, page)
    }

    rect = place_for(pin, page, rank, :any_free) else continue
    if page.crowds_out_lead(rank, rect) {
      giving_way.push((pin, rank))
    } else {
      page.place(rank, rect)
    }
  }

  for (pin, rank) in giving_way {
    if place_for(pin, page, rank, :sparing_lead) is some(rect) { page.place(rank, rect) }
  }

  page
}

// Returns the pinned block, if the story is as it was. After a change to it or to the dials,
// returns the nearest block that the story fits, or none if other pins have left no room. A story
// that was whole when it was pinned is only cut short if there's no place for all of it.
fn place_for(pin: Pin, page: Page, story: Size, space: Space) -> Rect? {
  spec rest = page.rest(story)
  spec best = if pin.is_whole { Portion.all } else { Portion.beginning }
  claim if result is some(place) { page.has_space(story, place) }
  claim if still_suits(pin, rest, page.grid)
      and page.has_space(story, pin.rect)
      and space == :any_free {
    result == pin.rect
  }

  claim every rect: Rect {
    if is_choice(rect, best, page, story, space) {
      result is some(place)
        and distance(place, pin, page.grid) <= distance(rect, pin, page.grid)
        and (not pin.is_whole or holds_all(place, rest))
    }
  }

  claim every rect: Rect {
    if is_choice(rect, :beginning, page, story, space) {
      result is some(place)
        and (holds_all(place, rest)
          or distance(place, pin, page.grid) <= distance(rect, pin, page.grid))
    }
  }

  is_as_it_was = pin.grid == page.grid
    and height_asked_by(pin, page.rest(story), pin.rect.span, page.grid) == pin.rect.height
  if is_as_it_was and is_open(pin.rect, page, story, space) { return pin.rect }

  whole = if pin.is_whole { nearest(pin, :all, page, story, space) } else { none }
  var place = whole else try nearest(pin, :beginning, page, story, space)
  height = height_asked_by(pin, page.rest(story), place.span, page.grid)
    else panic("a story that fits has no height")
  while place.height < height and page.accepts(story, Rect { ..place, height: place.height + 1 }) {
    place.height += 1
  }

  place
}

spec fn holds_all(rect: Rect, rest: Rest) -> Bool {
  rest.whole_height(rect.span) is some(whole) and rect.height >= whole
}

fn is_open(rect: Rect, page: Page, story: Size, space: Space) -> Bool {
  match space {
    :any_free => page.has_space(story, rect)
    :sparing_lead => page.accepts(story, rect)
  }
}

fn rows_to_hold(portion: Portion, rest: Rest, span: Size) -> Size? {
  match portion {
    :all => rest.whole_height(span)
    :beginning => rest.least_height(span)
  }
}

// This is a place that the portion fits, with no row to spare.
spec fn is_choice(rect: Rect, portion: Portion, page: Page, story: Size, space: Space) -> Bool {
  rows_to_hold(portion, page.rest(story), rect.span) == rect.height
    and is_open(rect, page, story, space)
}

// Of places that are equally near, this takes the widest, then the one furthest right, and then the
// lowest, since `scaled` rounds a half that way.
fn nearest(pin: Pin, portion: Portion, page: Page, story: Size, space: Space) -> Rect? {
  claim if result is some(place) { is_choice(place, portion, page, story, space) }
  claim every rect: Rect {
    if is_choice(rect, portion, page, story, space) {
      result is some(place) and distance(place, pin, page.grid) <= distance(rect, pin, page.grid)
    }
  }

  blocks_for(page.rest(story), portion, page.grid)
    .sorted_by(rect => (distance(rect, pin, page.grid), -rect.span, -rect.column, -rect.top))
    .first_where(rect => is_open(rect, page, story, space))
}

// Every block on the grid that has just the rows for this portion.
fn blocks_for(rest: Rest, portion: Portion, grid: Grid) -> List<Rect> {
  claim every rect: Rect { result.has(rect) == is_block(rect, rest, portion, grid) }

  var blocks = List<Rect>()
  for span in 1..grid.columns + 1 {
    height = rows_to_hold(portion, rest, span) else continue
    for column in 0..grid.columns {
      for top in 0..grid.rows {
        invariant every rect: Rect {
          blocks.has(rect)
            == (is_block(rect, rest, portion, grid)
              and (rect.span, rect.column, rect.top) < (span, column, top))
        }

        block = Rect { column, span, top, height }
        if grid.holds(block) { blocks.push(block) }
      }
    }
  }

  blocks
}

spec fn is_block(rect: Rect, rest: Rest, portion: Portion, grid: Grid) -> Bool {
  grid.holds(rect) and rows_to_hold(portion, rest, rect.span) == rect.height
}

// Grows with how far a block's top left corner is from the pin's, and with any change in its width.
// A grid is about 4 wide by 5 high, and the unit divides the columns and rows of both.
fn distance(rect: Rect, pin: Pin, grid: Grid) -> Int {
  claim result >= 0 and if (rect, grid) == (pin.rect, pin.grid) { result == 0 }

  (was, from) = (pin.rect, pin.grid)
  (unit_across, unit_down) = (4 * grid.rows * from.rows, 5 * grid.columns * from.columns)
  across = (rect.column * from.columns - was.column * grid.columns) * unit_across
  wider = (rect.span - rescaled(was, from, grid).span) * from.columns * unit_across
  down = (rect.top * from.rows - was.top * grid.rows) * unit_down
  across * across + wider * wider + down * down
}

// A block of this many columns grows to this height if there's room. It goes by the pin's own
// height, and may be more than the story needs.
fn height_asked_by(pin: Pin, rest: Rest, span: Size, grid: Grid) -> Size? {
  claim if still_suits(pin, rest, grid) and span == pin.rect.span { result == pin.rect.height }

  (least, whole) = (try rest.least_height(span), try rest.whole_height(span))
  wanted = rescaled(pin.rect, pin.grid, grid).height
  if whole <= wanted <= whole + most_padding { return wanted }
  if pin.is_whole { whole } else { wanted.clamp(least, whole) }
}

// The same part of the sheet, on another grid.
fn rescaled(rect: Rect, from: Grid, to: Grid) -> Rect {
  claim if from == to and from.holds(rect) { result == rect }

  column = min(scaled(rect.column, from.columns, to.columns), to.columns - 1)
  span = max(scaled(rect.right(), from.columns, to.columns) - column, 1)
  top = scaled(rect.top, from.rows, to.rows)
  Rect { column, span, top, height: scaled(rect.bottom(), from.rows, to.rows) - top }
}

fn scaled(place: Int, from: Int, to: Int) -> Int {
  claim if from == to > 0 and place >= 0 { result == place }

  (2 * place * to + from) / (2 * from)
}

// The pin was made on this grid, for a story that took as much room as this one does.
spec fn still_suits(pin: Pin, rest: Rest, grid: Grid) -> Bool {
  whole = rest.whole_height(pin.rect.span) else return false
  pin.grid == grid
    and rest.fits(pin.rect)
    and pin.rect.height <= whole + most_padding
    and (pin.rect.height >= whole or not pin.is_whole)
}

spec fn are_as_pinned(blocks: [Block], pins: [Pin], stories: [Manuscript]) -> Bool {
  blocks.size == pins.size and every i, pin in pins {
    blocks[i].rect == pin.rect and blocks[i].story == rank_of(pin, stories)
  }
}

spec fn rank_of(pin: Pin, stories: [Manuscript]) -> Size? {
  stories.find_where(story => story.id == pin.id)
}

// Each pin suits a story of its own, none overlaps another, and they leave a space for the lead.
spec fn can_all_stay(pins: [Pin], stories: [Manuscript], needs: [Need], grid: Grid) -> Bool {
  stories.size == needs.size
    and (every pin in pins {
      rank_of(pin, stories) is some(rank)
        and still_suits(pin, Rest { need: needs[rank], printed: 0 }, grid)
    })
    and (every i, pin in pins {
      every older in 0..i {
        pins[older].id != pin.id and are_apart(pins[older].rect, pin.rect)
      }
    })
    and needs.size > 0
    and any room: Rect { is_left_for_lead(room, pins, stories[0].id, needs[0], grid) }
}

spec fn is_left_for_lead(room: Rect, pins: [Pin], lead: Int, need: Need, grid: Grid) -> Bool {
  grid.holds(room)
    and Rest { need, printed: 0 }.fits(room)
    and every pin in pins { pin.id == lead or are_apart(pin.rect, room) }
}

// The page will give this pin its own block.
spec fn stays(pin: Pin, rank: Size, page: Page) -> Bool {
  still_suits(pin, page.rest(rank), page.grid)
    and page.has_space(rank, pin.rect)
    and if page.crowds_out_lead(rank, pin.rect) returns is_crowding { not is_crowding }
}

// The blocks so far are the older pins', and those keep clear of this pin and of the lead's room.
proof fn next_pin_stays(pins: [Pin], at: Int, rank: Size, stories: [Manuscript], page: Page) {
  require 0 <= at < pins.size and rank_of(pins[at], stories) == rank
  require can_all_stay(pins, stories, page.needs.value, page.grid)
  require page.before.all(count => count == 0) and are_as_pinned(page.blocks, pins[..at], stories)
  claim stays(pins[at], rank, page)

  prove every block in page.blocks { block.story != rank and are_apart(block.rect, pins[at].rect) }
  prove page.printed[rank] == 0
  prove every room: Rect {
    if is_left_for_lead(room, pins, stories[0].id, page.needs[0], page.grid)
        and rank > 0
        and every block in page.blocks { block.story > 0 } {
      page.has_space(0, room) and are_apart(pins[at].rect, room)
    }
  } by {
    prove every block in page.blocks { are_apart(block.rect, room) }
    prove page.printed[0] == 0
  }
}
