// Holds pinned stories in their places on the front page.
import ./draft { most_padding }
import ./grid { Grid, Rect }
import ./manuscript { Manuscript }
import ./need { Need }
import ./page { Page }
import ./paper { Pin }

// A front page that has just the pinned stories. Where two pins clash, the older one has its way.
pub fn pinned_front(pins: [Pin], stories: [Manuscript], needs: List<Need>, grid: Grid) -> Page {
  claim result.needs.value == needs and result.before.all(count => count == 0)

  var page = Page.front(grid, needs)
  for pin in pins {
    invariant page.needs.value == needs and page.before.all(count => count == 0)

    rank = stories.find_where(story => story.id == pin.id) else continue
    if place_for(pin, page, rank) is some(rect) { page.place(rank, rect) }
  }

  page
}

// Returns the pinned block, if the story is as it was. After a change to it or to the dials,
// returns the nearest block that the story fits, or none if other pins have left no room.
fn place_for(pin: Pin, page: Page, story: Size) -> Rect? {
  (grid, rest) = (page.grid, page.rest(story))
  wanted = rescaled(pin.rect, pin.grid, grid)
  for span in wanted.span..=grid.columns {
    least = rest.least_height(span) else continue
    whole = rest.whole_height(span) else continue
    var height = if pin.is_whole { whole } else { wanted.height.clamp(least, whole) }
    if whole <= wanted.height <= whole + most_padding { height = wanted.height }

    column = min(wanted.column, grid.columns - span)
    places =
      List.filled_by(grid.rows, top => Rect { column, span, top, height: min(height, grid.rows) })
    free = places.filter(place => grid.is_free(page.taken, place) and rest.fits(place))
    if free.min_by(place => (place.top - wanted.top).abs()) is some(place) { return place }
  }

  none
}

// The same part of the sheet, on another grid.
fn rescaled(rect: Rect, from: Grid, to: Grid) -> Rect {
  column = min(scaled(rect.column, from.columns, to.columns), to.columns - 1)
  span = max(scaled(rect.right(), from.columns, to.columns) - column, 1)
  top = scaled(rect.top, from.rows, to.rows)
  Rect { column, span, top, height: scaled(rect.bottom(), from.rows, to.rows) - top }
}

fn scaled(place: Int, from: Int, to: Int) -> Int { (2 * place * to + from) / (2 * from) }
