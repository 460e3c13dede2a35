// Makes one quick guess at a page. Each story in turn drops into the best gap that it sees, with
// enough chance in the choice that no two drafts are alike. Nothing here needs to be right, since
// `Page.place` refuses a bad block.
import random { Rng }
import ./grid { Rect }
import ./need { Rest }
import ./page { Page, grew_from, is_full }

// A block may be this many rows taller than its story, to line up with what's below it.
pub const most_padding = 2

// It isn't worth sending a reader to another page for fewer lines than this.
const least_carried_over = 8

data Placement { story: Size, rect: Rect }

pub fn draft(page: Page, edit rng: Rng) -> Page {
  claim is_full(result) and grew_from(result, page)

  var plan = List<Placement>(), taken = copy page.taken
  share = if page.number == 1 { front_page_share(page, edit rng) } else { 100 }
  for story in running_order(page, edit rng) {
    rect = best_gap(page, page.rest(story), taken, share, edit rng) else continue
    plan.push(Placement { story, rect })
    taken.push(rect)
  }

  var filled = copy page
  for placement in plan {
    room = page.grid.rows_below(taken, placement.rect)
    filled.place(placement.story, grown(placement.rect, page.rest(placement.story), room))
  }

  filled.fill_up()
  filled
}

// Stories that have begun go first. The rest go roughly by rank, and the lead is never overtaken.
fn running_order(page: Page, edit rng: Rng) -> List<Size> {
  var turns = List<(Bool, Int, Size)>()
  for story in 0..page.needs.size {
    rest = page.rest(story)
    turn = if story == 0 { 0 } else { 10 * story + rng.below(40) }
    is_pinned = page.blocks.any(block => block.story == story)
    if rest.is_waiting() and not is_pinned { turns.push((rest.printed == 0, turn, story)) }
  }

  turns.sorted().map(turn => turn.2)
}

// When there's too much news, long stories are cut to a percentage so that more can begin in front.
fn front_page_share(page: Page, edit rng: Rng) -> Int {
  total = page.needs.sum(need => need.usual_area())
  if total <= page.grid.area() { 100 } else { rng.between(60, 170) * page.grid.area() / total }
}

fn best_gap(page: Page, rest: Rest, taken: [Rect], share: Int, edit rng: Rng) -> Rect? {
  var best: Rect? = none, least_cost = Int.max_value()
  for span in 1..=page.grid.columns {
    if rest.would_tower(span) { continue }
    least = rest.least_height(span) else continue
    wanted = wanted_height(rest, span, share) else continue
    span_cost = rest.shape_cost(span) / 2 + rng.below(70)
    for column in 0..=page.grid.columns - span {
      gap = page.grid.highest_gap(taken, column, span, wanted)
        else page.grid.highest_gap(taken, column, span, least)
        else continue

      cut_cost = if gap.height < wanted { 150 } else { 0 }
      cost = span_cost + cut_cost + place_cost(page, taken, gap) + rng.below(25)
      if cost < least_cost {
        height = min(wanted, gap.height + page.grid.rows_below(taken, gap))
        (best, least_cost) = (Rect { ..gap, height }, cost)
      }
    }
  }

  best
}

fn wanted_height(rest: Rest, span: Size, share: Int) -> Size? {
  whole = try rest.whole_height(span)
  head = try rest.head(span)
  cut = max(head.rows + (whole - head.rows) * share / 100, try rest.least_height(span))
  if (whole - cut) * span < least_carried_over { whole } else { cut }
}

// A gap is better the higher it is, and the less empty space it would shut in above it.
fn place_cost(page: Page, taken: [Rect], gap: Rect) -> Int {
  var shut_in = 0
  for column in gap.column..gap.right() {
    var ceiling = 0
    for other in taken {
      is_above = other.column <= column < other.right() and other.bottom() <= gap.top
      if is_above { ceiling = max(ceiling, other.bottom()) }
    }

    shut_in += gap.top - ceiling
  }

  gap.top * 200 / page.grid.rows + shut_in * 3
}

// A story that was cut takes the room below it, and any block takes up a sliver.
fn grown(rect: Rect, rest: Rest, room: Int) -> Rect {
  whole = max(rest.whole_height(rect.span) else 0, rect.height)
  deepest = rect.height + room
  Rect { ..rect, height: if deepest <= whole + most_padding { deepest } else { whole } }
}
