// The lemmas by which edition_making.stet is proved to keep an Edition's rules.
part of edition

// A full front page has no room for the lead, and it kept room until the lead had begun.
proof fn lead_comes_first(pages: [Page]) {
  require pages.size > 0 and pages[0].number == 1 and is_full(pages[0])
  claim if could_hold_lead(pages[0]) { given_to(0, pages).first()?.page == 1 }

  // The front page's blocks come before all the others.
  prove pages.flat_map(page => page.blocks)
    == pages[0].blocks + pages[1..].flat_map(page => page.blocks)
}

proof fn fillers_are_left_over(fillers: [List<Filler>], seats: [Seat], pages: [Page]) {
  require fillers.size == pages.size and every page in pages { is_full(page) }
  require are_in_holes(fillers, seats, pages)
  claim every i, page in pages {
    every filler in fillers[i] { is_left_over(page, filler.slot.rect) }
  }

  prove every i, page in pages {
    every filler in fillers[i] { is_left_over(page, filler.slot.rect) }
  } by {
    free_is_left_over(page, filler.slot.rect)
  }
}

// The greetings were seated among the pages of news, to which only empty ones have been added.
proof fn greetings_are_in_holes(
  greetings: [PrintedGreeting],
  fillers: [List<Filler>],
  news: [Page],
  pages: [Page],
  frame: Frame,
) {
  require are_seated_fairly(greetings, news, frame)
  require every it in greetings { it.seat.page <= pages.size }
  require every number: Int { news_on(number, pages) == news_on(number, news) }
  require every i, page in pages {
    page.number == i + 1 and page.grid == frame.for_page(i + 1).grid()
  }

  require fillers.size == pages.size and are_in_holes(fillers, greetings.map(it => it.seat), pages)
  claim are_seated_fairly(greetings, pages, frame)
  claim every it in greetings { is_in_a_hole(it.seat, fillers, pages) }
}

// This holds of any free rectangle, such as the lower end of a tall hole, and not just of a
// filler's.
proof fn free_is_left_over(page: Page, rect: Rect) {
  require is_full(page) and page.grid.is_free(page.taken, rect)
  claim is_left_over(page, rect)

  prove every story in 0..page.needs.size { not page.has_space(story, rect) }
}

proof fn pinned_blocks_come_first(articles: [Article], pinned: [Block], pages: [Page]) {
  require pages.size > 0 and pinned.is_prefix_of(pages[0].blocks)
  require every rank, article in articles {
    article.pieces.map(piece => piece.block) == given_to(rank, pages)
  }

  claim begin_as_pinned(articles, pinned)

  spec others = pages[0].blocks[pinned.size..] + pages[1..].flat_map(page => page.blocks)
  prove pages.flat_map(page => page.blocks) == pinned + others
}

proof fn parts_come_in_order(story: Int, pages: [Page]) {
  require every i, page in pages { page.number == i + 1 }

  spec blocks = given_to(story, pages)
  claim every block in blocks { 1 <= block.page <= pages.size }
  claim every i in 1..blocks.size { is_further_on(blocks[i], blocks[i - 1]) }

  if pages.size > 0 {
    spec last = pages.size - 1
    parts_come_in_order(story, pages[..last])

    // The last page's parts follow the earlier ones, and that page keeps its own in order.
    prove given_to(story, pages)
      == given_to(story, pages[..last]) + pages[last].blocks.filter(block => block.story == story)
  }
}
