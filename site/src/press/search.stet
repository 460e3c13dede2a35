// Lays out the pages. For each one it makes many drafts, and keeps the one with the fewest faults.
import random { Rng }
import ./draft { draft }
import ./grid { Grid, Rect }
import ./need { Rest }
import ./page { Block, Page, grew_from, is_full, items_of }

const drafts_of_front = 160
const drafts_of_inside = 40

// Nothing counts as printed before the first page, and each page goes on from where the last ended.
pub spec fn follow_on(pages: [Page]) -> Bool {
  every i, page in pages {
    if i == 0 { page.before.all(count => count == 0) } else { page.before == pages[i - 1].printed }
  }
}

// `front` is the front page, with just the pinned stories on it.
pub fn lay_out(front: Page, inside: Grid, seed: Int) -> List<Page> {
  spec needs = front.needs.value
  require front.number == 1 and front.before.all(count => count == 0)
  claim result.size > 0 and grew_from(result[0], front)
  claim every i, page in result { page.number == i + 1 }
  claim every page in result { is_full(page) and page.needs.value == needs }
  claim not result[result.size - 1].has_waiting_story()
  claim follow_on(result) and every i in 1..result.size { result[i].grid == inside }
  claim every story in 0..needs.size {
    items_of(story, result.flat_map(page => page.blocks)) == needs[story].items()
  }

  var rng = random.new(seed)
  var page = best_draft(front, drafts_of_front, edit rng)
  var pages = List<Page>()
  while page.has_waiting_story() {
    invariant grew_from(pages.first() else page, front)
    invariant page.number == pages.size + 1 and every i, done in pages { done.number == i + 1 }
    invariant is_full(page) and page.needs.value == needs
    invariant follow_on(pages)
      and if pages.last() is some(last) { page.before == last.printed and page.grid == inside }

    invariant every i in 1..pages.size { pages[i].grid == inside }
    invariant every done in pages { is_full(done) and done.needs.value == needs }
    invariant every story in 0..needs.size {
      items_of(story, pages.flat_map(done => done.blocks)) == page.before[story]
    }

    next = best_draft(page.next(inside), drafts_of_inside, edit rng)
    if next.blocks.is_empty() { panic("a story doesn't fit on an empty page") }
    pages.push(replace(edit page, next))
  }

  pages.push(page)
  pages
}

// Adds pages with no news on them, until there are `count`.
pub fn with_spare_pages(news: [Page], inside: Grid, count: Int) -> List<Page> {
  proved require news.size > 0 and not news[news.size - 1].has_waiting_story()
  proved require follow_on(news)
    and every i, page in news { page.number == i + 1 and is_full(page) }
  claim result.size == max(news.size, count) and news.is_prefix_of(result)
  claim follow_on(result) and every i, page in result { page.number == i + 1 and is_full(page) }
  claim every i in news.size..result.size {
    result[i].grid == inside
      and result[i].needs == news[news.size - 1].needs
      and result[i].taken.is_empty()
  }

  claim result.flat_map(page => page.blocks) == news.flat_map(page => page.blocks)

  var pages: List<Page> = news
  while pages.size < count { pages.push(pages[pages.size - 1].next(inside)) }
  pages
}

// A point on the page, in percentages of its width and its height.
data Spot { across: Int, down: Int }

fn best_draft(start: Page, count: Int, edit rng: Rng) -> Page {
  claim is_full(result) and grew_from(result, start)

  // Each shuffle leans its stories toward spots of its own, or they'd all find the same page.
  var leanings = List<Spot>()
  for _ in 0..start.needs.size {
    leanings.push(Spot { across: rng.below(100), down: rng.below(100) })
  }

  var best = draft(start, edit rng), fewest = faults(best, leanings)
  for _ in 1..count {
    invariant is_full(best) and grew_from(best, start)

    page = draft(start, edit rng)
    found = faults(page, leanings)
    if found < fewest { (best, fewest) = (page, found) }
  }

  best
}

// What an editor would hold against a page. The weights were chosen by eye.
fn faults(page: Page, leanings: [Spot]) -> Int {
  var total = if page.has_waiting_story() { 600 } else { 0 }
  for story in 0..page.needs.size { total += waiting_faults(page.rest(story), story) }
  for i, block in page.blocks {
    total += block_faults(page, block, page.blocks[..i])
    total += distance(leanings[block.story], block.rect, page.grid)
  }

  total + page.grid.holes(page.taken).sum(hole => hole_faults(hole, page.grid))
}

fn distance(spot: Spot, rect: Rect, grid: Grid) -> Int {
  across = 50 * (rect.column + rect.right()) / grid.columns
  down = 50 * (rect.top + rect.bottom()) / grid.rows
  3 * ((across - spot.across).abs() + (down - spot.down).abs()) / 2
}

fn waiting_faults(rest: Rest, rank: Int) -> Int {
  if not rest.is_waiting() { return 0 }
  if rest.printed == 0 { return 100 + 1200 / (rank + 1) }
  if rest.need.items() - rest.printed < 6 { 140 } else { 70 }
}

fn block_faults(page: Page, block: Block, earlier: [Block]) -> Int {
  // A story should only be in two places on a page if nothing else will use the space.
  if earlier.any(other => other.story == block.story) { return 700 }

  rect = block.rect
  rest = Rest { need: page.needs[block.story], printed: page.before[block.story] }
  depth = 100 * rect.top / page.grid.rows
  lowness = if block.story == 0 { 20 * depth } else { 3 * depth / block.story }
  clashes = earlier.count(other => other.rect.top == rect.top and are_neighbors(other.rect, rect))
  lowness + rest.shape_cost(rect.span) + 20 * clashes
}

fn are_neighbors(a: Rect, b: Rect) -> Bool { a.right() == b.column or b.right() == a.column }

// Holes should be few, low on the page, and deep enough for an advertisement.
fn hole_faults(hole: Rect, grid: Grid) -> Int {
  height_on_page = 2 * (grid.rows - hole.top) - hole.height
  sliver = if hole.height < 4 { 20 * hole.span } else { 0 }
  20 + sliver + 600 * hole.area() * height_on_page / (grid.area() * grid.rows)
}
