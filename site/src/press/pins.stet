// Holds pinned stories in their places on the front page.
import ./draft { most_padding }
import ./grid { Grid, Rect, are_apart }
import ./manuscript { Manuscript }
import ./need { Need, Rest }
import ./page { Block, Page }
import ./paper { Pin }

// A front page that has just the pinned stories. Where two pins clash, the older one has its way.
// A pin that would crowd out the lead gives way, and has what's left when the others are in place.
pub fn pinned_front(pins: [Pin], stories: [Manuscript], needs: List<Need>, grid: Grid) -> Page {
  claim result.needs.value == needs and result.before.all(count => count == 0)
  claim result.number == 1 and result.grid == grid

  // No pin moves or gives way without a reason.
  spec can_stay = can_all_stay(pins, stories, needs, grid)
  claim if can_stay { are_as_pinned(result.blocks, pins, stories) }

  var page = Page.front(grid, needs), giving_way = List<(Pin, Size)>()
  for at, pin in pins {
    invariant if can_stay {
      giving_way.is_empty() and are_as_pinned(page.blocks, pins[..at], stories)
    }

    // A pin only holds a story's first block, though a file may have several for one story.
    if pins[..at].any(older => older.id == pin.id) { continue }

    rank = stories.find_where(story => story.id == pin.id) else continue
    prove if can_stay { stays(pin, rank, page) } by {
      next_pin_stays(pins, at, rank, stories, page)
    }

    rect = place_for(pin, page, rank) else continue
    if page.crowds_out_lead(rank, rect) {
      giving_way.push((pin, rank))
    } else {
      page.place(rank, rect)
    }
  }

  for (pin, rank) in giving_way {
    if place_clear_of_lead(pin, page, rank) is some(rect) { page.place(rank, rect) }
  }

  page
}

// Returns the pinned block, if the story is as it was. After a change to it or to the dials,
// returns the nearest block that the story fits, or none if other pins have left no room.
fn place_for(pin: Pin, page: Page, story: Size) -> Rect? {
  claim if result is some(place) { page.has_space(story, place) }
  claim if still_suits(pin, page.rest(story), page.grid) and page.has_space(story, pin.rect) {
    result == pin.rect
  }

  (grid, rest) = (page.grid, page.rest(story))
  wanted = rescaled(pin.rect, pin.grid, grid)
  for span in wanted.span..grid.columns + 1 {
    height = height_for(pin, rest, span, grid) else continue
    column = min(wanted.column, grid.columns - span)
    if slid(Rect { column, span, top: wanted.top, height }, page, story) is some(it) { return it }
  }

  none
}

// Moves a block up or down, no further than it has to, to where the story has space.
fn slid(wanted: Rect, page: Page, story: Size) -> Rect? {
  require story < page.needs.size
  claim if result is some(place) { page.has_space(story, place) }
  claim if page.has_space(story, wanted) { result == wanted }

  var best: Rect? = none
  for top in 0..page.grid.rows {
    invariant if best is some(place) {
      page.has_space(story, place) and place == Rect { ..wanted, top: place.top }
    }

    invariant if wanted.top < top and page.has_space(story, wanted) { best == wanted }

    is_nearer = best is not some(it) or (top - wanted.top).abs() < (it.top - wanted.top).abs()
    if is_nearer and page.has_space(story, Rect { ..wanted, top }) { best = Rect { ..wanted, top } }
  }

  best
}

// Returns the nearest block that leaves the lead room. The story changes its width only if it has
// to, and is cut short only if no width will do.
fn place_clear_of_lead(pin: Pin, page: Page, story: Size) -> Rect? {
  (grid, rest) = (page.grid, page.rest(story))
  wanted = rescaled(pin.rect, pin.grid, grid)
  var places = List<Rect>(), shortest = List<Rect>()
  for span in 1..=grid.columns {
    least = rest.least_height(span) else continue
    height = height_for(pin, rest, span, grid) else continue
    for column in 0..=grid.columns - span {
      for top in 0..grid.rows {
        places.push(Rect { column, span, top, height })
        shortest.push(Rect { column, span, top, height: least })
      }
    }
  }

  if nearest(places, wanted, page, story) is some(place) { return place }
  var cut = try nearest(shortest, wanted, page, story)
  while page.accepts(story, Rect { ..cut, height: cut.height + 1 }) { cut.height += 1 }
  cut
}

fn nearest(places: [Rect], wanted: Rect, page: Page, story: Size) -> Rect? {
  free = places.filter(place => page.has_space(story, place))
  free
    .sorted_by(place => ((place.span - wanted.span).abs(), distance(place, wanted, page.grid)))
    .first_where(place => page.accepts(story, place))
}

// Grows with the distance between two blocks' corners, on a grid that's about 4 wide by 5 high.
fn distance(a: Rect, b: Rect, grid: Grid) -> Int {
  (across, down) = (4 * (a.column - b.column) * grid.rows, 5 * (a.top - b.top) * grid.columns)
  across * across + down * down
}

// The height that a pin asks for, in a block of this many columns.
fn height_for(pin: Pin, rest: Rest, span: Size, grid: Grid) -> Size? {
  claim if still_suits(pin, rest, grid) and span == pin.rect.span { result == pin.rect.height }

  (least, whole) = (try rest.least_height(span), try rest.whole_height(span))
  wanted = rescaled(pin.rect, pin.grid, grid).height
  var height = if pin.is_whole { whole } else { wanted.clamp(least, whole) }
  if whole <= wanted <= whole + most_padding { height = wanted }
  min(height, grid.rows)
}

// The same part of the sheet, on another grid.
fn rescaled(rect: Rect, from: Grid, to: Grid) -> Rect {
  claim if from == to and from.holds(rect) { result == rect }

  column = min(scaled(rect.column, from.columns, to.columns), to.columns - 1)
  span = max(scaled(rect.right(), from.columns, to.columns) - column, 1)
  top = scaled(rect.top, from.rows, to.rows)
  Rect { column, span, top, height: scaled(rect.bottom(), from.rows, to.rows) - top }
}

fn scaled(place: Int, from: Int, to: Int) -> Int {
  claim if from == to > 0 and place >= 0 { result == place }

  (2 * place * to + from) / (2 * from)
}

// The pin was made on this grid, for a story that took as much room as this one does.
spec fn still_suits(pin: Pin, rest: Rest, grid: Grid) -> Bool {
  whole = rest.whole_height(pin.rect.span) else return false
  pin.grid == grid
    and rest.fits(pin.rect)
    and pin.rect.height <= whole + most_padding
    and (pin.rect.height >= whole or not pin.is_whole)
}

spec fn are_as_pinned(blocks: [Block], pins: [Pin], stories: [Manuscript]) -> Bool {
  blocks.size == pins.size and every i, pin in pins {
    blocks[i].rect == pin.rect and blocks[i].story == rank_of(pin, stories)
  }
}

spec fn rank_of(pin: Pin, stories: [Manuscript]) -> Size? {
  stories.find_where(story => story.id == pin.id)
}

// Each pin suits a story of its own, none overlaps another, and they leave a space for the lead.
spec fn can_all_stay(pins: [Pin], stories: [Manuscript], needs: [Need], grid: Grid) -> Bool {
  stories.size == needs.size
    and (every pin in pins {
      rank_of(pin, stories) is some(rank)
        and still_suits(pin, Rest { need: needs[rank], printed: 0 }, grid)
    })
    and (every i, pin in pins {
      every older in 0..i {
        pins[older].id != pin.id and are_apart(pins[older].rect, pin.rect)
      }
    })
    and needs.size > 0
    and any room: Rect { is_left_for_lead(room, pins, stories[0].id, needs[0], grid) }
}

spec fn is_left_for_lead(room: Rect, pins: [Pin], lead: Int, need: Need, grid: Grid) -> Bool {
  grid.holds(room)
    and Rest { need, printed: 0 }.fits(room)
    and every pin in pins { pin.id == lead or are_apart(pin.rect, room) }
}

// The page will give this pin its own block.
spec fn stays(pin: Pin, rank: Size, page: Page) -> Bool {
  still_suits(pin, page.rest(rank), page.grid)
    and page.has_space(rank, pin.rect)
    and if page.crowds_out_lead(rank, pin.rect) returns is_crowding { not is_crowding }
}

// The blocks so far are the older pins', and those keep clear of this pin and of the lead's room.
proof fn next_pin_stays(pins: [Pin], at: Int, rank: Size, stories: [Manuscript], page: Page) {
  require 0 <= at < pins.size and rank_of(pins[at], stories) == rank
  require can_all_stay(pins, stories, page.needs.value, page.grid)
  require page.before.all(count => count == 0) and are_as_pinned(page.blocks, pins[..at], stories)
  claim stays(pins[at], rank, page)

  prove every block in page.blocks { block.story != rank and are_apart(block.rect, pins[at].rect) }
  prove page.printed[rank] == 0
  prove every room: Rect {
    if is_left_for_lead(room, pins, stories[0].id, page.needs[0], page.grid)
        and rank > 0
        and every block in page.blocks { block.story > 0 } {
      page.has_space(0, room) and are_apart(pins[at].rect, room)
    }
  } by {
    prove every block in page.blocks { are_apart(block.rect, room) }
    prove page.printed[0] == 0
  }
}
