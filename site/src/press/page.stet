// One page, as it's filled with blocks. Whatever the search proposes comes through `Page.place`.
import ./grid { Grid, Notch, Rect, are_apart, is_within }
import ./need { Need, Rest }

// A block holds the next `items` items of a story. Stories are numbered by rank, from 0.
pub data Block { story: Size, page: Size, rect: Rect, items: Size, notch: Notch = Notch {} }

pub spec fn items_of(story: Int, blocks: [Block]) -> Int {
  blocks.filter(block => block.story == story).sum(block => block.items)
}

spec fn run_on(parts: [Block]) -> Bool {
  every i in 1..parts.size { parts[i].rect.is_after(parts[i - 1].rect) }
}

// `before` and `printed` count each story's items, up to the start and to the end of this page.
pub type Page {
  pub readonly number: Size,
  pub readonly grid: Grid,
  pub readonly needs: Frozen<List<Need>>,
  pub readonly before: List<Size>,
  pub readonly printed: List<Size>,
  pub readonly blocks: List<Block>,
  pub readonly taken: List<Rect>,
}
  claim @before.size == @needs.size and @printed.size == @needs.size
  claim @taken == @blocks.flat_map(block => block.rect.without(block.notch))
  claim every rect in @taken {
    any block in @blocks { is_within(rect, block.rect) }
  }
  // The blocks are all on the page, and none overlaps another.
  claim every rect in @taken { @grid.holds(rect) }
  claim every later in 0..@taken.size {
    every earlier in 0..later { are_apart(@taken[earlier], @taken[later]) }
  }
  // What counts as printed is just what the blocks hold, and no story goes past its end.
  claim every story in 0..@needs.size {
    @printed[story] == @before[story] + items_of(story, @blocks)
  }
  claim every story in 0..@needs.size { @printed[story] <= @needs[story].items() }
  // Each part of a story is after the one before.
  claim every story: Int { run_on(@blocks.filter(block => block.story == story)) }
  claim @number > 0 and every block in @blocks { block.page == @number }
  // The front page keeps room for the lead until it has begun.
  claim if @number == 1 and could_hold_lead(self) { @has_lead() or has_room(self, 0) }

pub fn Page.front(grid: Grid, needs: List<Need>) -> Page {
  claim result.needs.value == needs and result.before.all(count => count == 0)

  before = List.filled(needs.size, Size(0))
  Page { number: 1, grid, needs: Frozen.of(needs), before, printed: before, blocks: [], taken: [] }
}

pub fn Page.next(self, grid: Grid) -> Page {
  claim result.needs == @needs and result.before == @printed and result.number == @number + 1

  Page { ..self, number: @number + 1, grid, before: @printed, blocks: [], taken: [] }
}

pub fn Page.rest(self, story: Size) -> Rest {
  Rest { need: @needs[story], printed: @printed[story] }
}

pub fn Page.has_waiting_story(self) -> Bool {
  claim result == any story in 0..@needs.size { @printed[story] < @needs[story].items() }

  for story in 0..@needs.size {
    if @rest(story).is_waiting() { return true }
  }

  false
}

// No story that's waiting, to begin or to go on, fits anywhere that's free.
pub spec fn is_full(page: Page) -> Bool {
  every story in 0..page.needs.size { not has_room(page, story) }
}

// One of Page's own claims uses this, and its proof goes in a circle through `Page.has_space`.
spec fn has_room(page: Page, story: Size) -> Bool {
  any rect: Rect {
    has_space(page.rest(story), page.grid, page.taken, last_part_of(story, page.blocks), rect)
  }
}

// The lead would fit the page, if nothing else were on it.
pub spec fn could_hold_lead(page: Page) -> Bool {
  need = page.needs.first() else return false
  any rect: Rect {
    page.grid.holds(rect) and Rest { need, printed: 0 }.fits(rect)
  }
}

// `page` is `start` with more blocks added, and none moved.
pub spec fn grew_from(page: Page, start: Page) -> Bool {
  (page.number, page.grid) == (start.number, start.grid)
    and page.needs == start.needs
    and page.before == start.before
    and start.blocks.is_prefix_of(page.blocks)
}

fn Page.has_lead(self) -> Bool { @blocks.any(block => block.story == 0) }

fn last_part_of(story: Size, blocks: [Block]) -> Rect? {
  claim (result is none) == every block in blocks { block.story != story }

  blocks.last_where(block => block.story == story)?.rect
}

// The story fits a block, all that it would take of it is free, and it's after any part that the
// story has on this page.
pub fn Page.has_space(self, story: Size, rect: Rect) -> Bool {
  has_space(@rest(story), @grid, @taken, last_part_of(story, @blocks), rect)
}

fn has_space(rest: Rest, grid: Grid, taken: [Rect], last_part: Rect?, rect: Rect) -> Bool {
  rest.fits(rect)
    and grid.is_free_around(taken, rect, rest.notch(rect.span))
    and (last_part is not some(last) or rect.is_after(last))
}

// This block would take the last room in which the lead could begin on the front page.
pub fn Page.crowds_out_lead(self, story: Size, rect: Rect) -> Bool {
  // If this were too fussy, pins would give way for nothing.
  claim if result {
    story > 0 and every block in @blocks { block.story > 0 }
  }

  claim every room: Rect {
    if result and @has_space(story, rect) and @has_space(0, room) { not are_apart(rect, room) }
  }

  if @number > 1 or story == 0 or @has_lead() { return false }
  taken = @taken + rect.without(@rest(story).notch(rect.span))
  room_for(@rest(0), @grid, taken, none) is none and @has_room_for_lead()
}

pub fn Page.has_room_for_lead(self) -> Bool { @room_for(0) is not none }

pub fn Page.accepts(self, story: Size, rect: Rect) -> Bool {
  @has_space(story, rect) and not @crowds_out_lead(story, rect)
}

// Does nothing unless the page accepts the block.
pub fn Page.place(edit self, story: Size, rect: Rect) {
  claim grew_from(self, old self)
  claim if (old self).accepts(story, rect) {
    @blocks.size == old @blocks.size + 1
      and @blocks[@blocks.size - 1].rect == rect
      and @blocks[@blocks.size - 1].story == story
  }

  if not @accepts(story, rect) { return }
  (items, notch) = (@rest(story).items_held(rect), @rest(story).notch(rect.span))
  @blocks.push(Block { story, page: @number, rect, items, notch })
  @taken += rect.without(notch)
  @printed[story] += items
}

// Gives the waiting stories any space that they fit, so that fillers only get what's left.
pub fn Page.fill_up(edit self) {
  claim is_full(self)
  claim grew_from(self, old self)

  while @first_with_room() is some((story, gap)) {
    whole = @rest(story).whole_height(gap.span) else gap.height
    @place(story, Rect { ..gap, height: min(whole, gap.height + @grid.rows_below(@taken, gap)) })
  }
}

fn Page.first_with_room(self) -> (Size, Rect)? {
  claim if result is none { is_full(self) }

  for story in 0..@needs.size {
    if @room_for(story) is some(gap) { return (story, gap) }
  }

  none
}

fn Page.room_for(self, story: Size) -> Rect? {
  room_for(@rest(story), @grid, @taken, last_part_of(story, @blocks))
}

// Returns the widest space. But a story that has a part on the page takes the next space after
// that, since it couldn't come back for any that it passed over.
fn room_for(rest: Rest, grid: Grid, taken: [Rect], last_part: Rect?) -> Rect? {
  claim every rect: Rect {
    if result is none { not has_space(rest, grid, taken, last_part, rect) }
  }

  claim if result is some(gap) { has_space(rest, grid, taken, last_part, gap) }

  if not rest.is_waiting() { return none }
  var next: Rect? = none
  for span in reverse 1..grid.columns + 1 {
    invariant if next is some(gap) { has_space(rest, grid, taken, last_part, gap) }
    invariant every rect: Rect {
      if next is none and rect.span >= span { not has_space(rest, grid, taken, last_part, rect) }
    }

    least = rest.least_height(span) else continue
    notch = rest.notch(span)
    for column in 0..grid.columns {
      invariant every rect: Rect {
        if next is none and (rect.span > span or (rect.span == span and rect.column < column)) {
          not has_space(rest, grid, taken, last_part, rect)
        }
      }

      first_row = first_row_after(last_part, column)
      gap = grid.highest_gap(taken, column, span, max(least, 1), notch, first_row) else continue
      if last_part is none { return gap }
      if next is not some(it) or it.is_after(gap) { next = gap }
    }
  }

  next
}

fn first_row_after(last_part: Rect?, column: Size) -> Size {
  last = last_part else return 0
  if column > last.column { last.top } else { last.top + 1 }
}
