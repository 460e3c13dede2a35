// One page, as it's filled with blocks. Whatever the search proposes comes through `Page.place`.
import ./grid { Grid, Notch, Rect, are_apart, is_within }
import ./need { Need, Rest }

// A block holds the next `items` items of a story. Stories are numbered by rank, from 0.
pub data Block { story: Size, page: Size, rect: Rect, items: Size, notch: Notch = Notch {} }

pub spec fn items_of(story: Int, blocks: [Block]) -> Int {
  blocks.filter(block => block.story == story).sum(block => block.items)
}

// `before` and `printed` count each story's items, up to the start and to the end of this page.
pub type Page {
  pub readonly number: Size,
  pub readonly grid: Grid,
  pub readonly needs: Frozen<List<Need>>,
  pub readonly before: List<Size>,
  pub readonly printed: List<Size>,
  pub readonly blocks: List<Block>,
  pub readonly taken: List<Rect>,
}
  claim @before.size == @needs.size and @printed.size == @needs.size
  claim @taken == @blocks.flat_map(block => block.rect.without(block.notch))
  claim every rect in @taken {
    any block in @blocks { is_within(rect, block.rect) }
  }
  // The blocks are all on the page, and none overlaps another.
  claim every rect in @taken { @grid.holds(rect) }
  claim every later in 0..@taken.size {
    every earlier in 0..later { are_apart(@taken[earlier], @taken[later]) }
  }
  // What counts as printed is just what the blocks hold, and no story goes past its end.
  claim every story in 0..@needs.size {
    @printed[story] == @before[story] + items_of(story, @blocks)
  }
  claim every story in 0..@needs.size { @printed[story] <= @needs[story].items() }
  claim @number > 0 and every block in @blocks { block.page == @number }
  // The front page keeps room for the lead until it has begun.
  claim if @number == 1 and could_hold_lead(self) { @has_lead() or has_room(self, 0) }

pub fn Page.front(grid: Grid, needs: List<Need>) -> Page {
  claim result.needs.value == needs and result.before.all(count => count == 0)

  before = List.filled(needs.size, Size(0))
  Page { number: 1, grid, needs: Frozen.of(needs), before, printed: before, blocks: [], taken: [] }
}

pub fn Page.next(self, grid: Grid) -> Page {
  claim result.needs == @needs and result.before == @printed and result.number == @number + 1

  Page { ..self, number: @number + 1, grid, before: @printed, blocks: [], taken: [] }
}

pub fn Page.rest(self, story: Size) -> Rest {
  Rest { need: @needs[story], printed: @printed[story] }
}

pub fn Page.has_waiting_story(self) -> Bool {
  claim result == any story in 0..@needs.size { @printed[story] < @needs[story].items() }

  for story in 0..@needs.size {
    if @rest(story).is_waiting() { return true }
  }

  false
}

// No story that's waiting, to begin or to go on, fits anywhere that's free.
pub spec fn is_full(page: Page) -> Bool {
  every story in 0..page.needs.size { not has_room(page, story) }
}

spec fn has_room(page: Page, story: Size) -> Bool {
  any rect: Rect { page.has_space(story, rect) }
}

// The lead would fit the page, if nothing else were on it.
pub spec fn could_hold_lead(page: Page) -> Bool {
  need = page.needs.first() else return false
  any rect: Rect {
    page.grid.holds(rect) and Rest { need, printed: 0 }.fits(rect)
  }
}

// `page` is `start` with more blocks added, and none moved.
pub spec fn grew_from(page: Page, start: Page) -> Bool {
  (page.number, page.grid) == (start.number, start.grid)
    and page.needs == start.needs
    and page.before == start.before
    and start.blocks.is_prefix_of(page.blocks)
}

fn Page.has_lead(self) -> Bool { @blocks.any(block => block.story == 0) }

// The story fits a block, and all that it would take of it is free.
pub fn Page.has_space(self, story: Size, rect: Rect) -> Bool {
  has_space(@rest(story), @grid, @taken, rect)
}

fn has_space(rest: Rest, grid: Grid, taken: [Rect], rect: Rect) -> Bool {
  rest.fits(rect) and grid.is_free_around(taken, rect, rest.notch(rect.span))
}

// This block would take the last room in which the lead could begin on the front page.
pub fn Page.crowds_out_lead(self, story: Size, rect: Rect) -> Bool {
  // If this were too fussy, pins would give way for nothing.
  claim if result {
    story > 0 and every block in @blocks { block.story > 0 }
  }

  claim every room: Rect {
    if result and @has_space(story, rect) and @has_space(0, room) { not are_apart(rect, room) }
  }

  if @number > 1 or story == 0 or @has_lead() { return false }
  taken = @taken + rect.without(@rest(story).notch(rect.span))
  room_for(@rest(0), @grid, taken) is none and @has_room_for_lead()
}

pub fn Page.has_room_for_lead(self) -> Bool { room_for(@rest(0), @grid, @taken) is not none }

pub fn Page.accepts(self, story: Size, rect: Rect) -> Bool {
  @has_space(story, rect) and not @crowds_out_lead(story, rect)
}

// Does nothing unless the page accepts the block.
pub fn Page.place(edit self, story: Size, rect: Rect) {
  claim grew_from(self, old self)
  claim if (old self).accepts(story, rect) {
    @blocks.size == old @blocks.size + 1
      and @blocks[@blocks.size - 1].rect == rect
      and @blocks[@blocks.size - 1].story == story
  }

  if not @accepts(story, rect) { return }
  (items, notch) = (@rest(story).items_held(rect), @rest(story).notch(rect.span))
  @blocks.push(Block { story, page: @number, rect, items, notch })
  @taken += rect.without(notch)
  @printed[story] += items
}

// Gives the waiting stories any space that they fit, so that fillers only get what's left.
pub fn Page.fill_up(edit self) {
  claim is_full(self)
  claim grew_from(self, old self)

  while @first_with_room() is some((story, gap)) {
    whole = @rest(story).whole_height(gap.span) else gap.height
    @place(story, Rect { ..gap, height: min(whole, gap.height + @grid.rows_below(@taken, gap)) })
  }
}

fn Page.first_with_room(self) -> (Size, Rect)? {
  claim if result is none { is_full(self) }

  for story in 0..@needs.size {
    if room_for(@rest(story), @grid, @taken) is some(gap) { return (story, gap) }
  }

  none
}

fn room_for(rest: Rest, grid: Grid, taken: [Rect]) -> Rect? {
  claim every rect: Rect {
    if result is none { not has_space(rest, grid, taken, rect) }
  }

  claim if result is some(gap) { has_space(rest, grid, taken, gap) }

  if not rest.is_waiting() { return none }
  for span in reverse 1..grid.columns + 1 {
    invariant every rect: Rect {
      if rect.span >= span { not has_space(rest, grid, taken, rect) }
    }

    least = rest.least_height(span) else continue
    notch = rest.notch(span)
    for column in 0..grid.columns {
      invariant every rect: Rect {
        if rect.span == span and rect.column < column and rect.height >= least {
          not grid.is_free_around(taken, rect, notch)
        }
      }

      if grid.highest_gap(taken, column, span, max(least, 1), notch) is some(gap) { return gap }
    }
  }

  none
}
