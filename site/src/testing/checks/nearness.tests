// Tries every place on the front page for each pinned story, to see that it got the nearest. The
// measure is the README's, and shares no reckoning with pins.stet.
import ../../press/edition { Edition }
import ../../press/grid { Grid, Rect }
import ../../press/page { Page }
import ../../press/paper { Paper, Pin }

pub fn check_nearness(paper: Paper, edition: Edition) {
  (front, pins) = (edition.pages[0], paper.pins_in_force)
  var page = Page.front(front.grid, front.needs.value)
  for i, id in edition.held {
    pin = pins.first_where(it => it.id == id) else panic("a story is held with no pin")
    block = front.blocks[i]
    is_whole = edition.articles[block.story].pieces.size == 1
    for (rect, is_all) in places_for(block.story, page) {
      // A story that was whole when it was pinned is only cut if it has to be.
      if pin.is_whole and is_all { expect is_whole }
      if pin.is_whole and is_whole and not is_all { continue }
      expect remoteness(block.rect, pin, page.grid) <= remoteness(rect, pin, page.grid) + 0.000_001
    }

    page.place(block.story, block.rect)
  }

  for rank, article in edition.articles {
    id = article.story.id
    if pins.any(pin => pin.id == id) and not edition.held.has(id) {
      expect places_for(rank, page).is_empty()
    }
  }
}

// Each block in which the story could begin and leave the lead room, and whether all of it's there.
fn places_for(story: Size, page: Page) -> List<(Rect, Bool)> {
  var places = List<(Rect, Bool)>()
  for span in 1..=page.grid.columns {
    whole = page.rest(story).whole_height(span) else continue
    for height in [whole, page.rest(story).least_height(span) else whole] {
      for column in 0..=page.grid.columns - span {
        for top in 0..page.grid.rows {
          rect = Rect { column, span, top, height }
          if page.accepts(story, rect) { places.push((rect, height == whole)) }
        }
      }
    }
  }

  places
}

fn share(part: Int, whole: Int) -> F64 { F64(part) / F64(whole) }

// This is in about millimeters, on a grid that's 196 wide and 245 high.
fn remoteness(rect: Rect, pin: Pin, grid: Grid) -> F64 {
  [left, right] = [pin.rect.column, pin.rect.right()].map(
    edge => share(edge * grid.columns, pin.grid.columns).round()
  ) else panic("a block has two edges")

  usual_span = max(right - min(left, F64(grid.columns - 1)), 1.0)
  across = share(rect.column, grid.columns) - share(pin.rect.column, pin.grid.columns)
  down = share(rect.top, grid.rows) - share(pin.rect.top, pin.grid.rows)
  wider = (F64(rect.span) - usual_span) / F64(grid.columns)
  (196.0 * 196.0 * (across * across + wider * wider) + 245.0 * 245.0 * down * down).sqrt()
}
