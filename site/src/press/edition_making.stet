// Makes an Edition from stories that have been sized: sets them, lays them out around the pins, and
// gives what's left to greetings and then to fillers.
part of edition

fn make_edition(stories: [Manuscript], paper: Paper, frame: Frame) -> Edition {
  proved require frame.is_front
  proved require every lesser, story in stories {
    frame.text_size <= story.headline_type.size and every greater in 0..lesser {
      story.headline_type.size <= stories[greater].headline_type.size
    }
  }

  claim result.articles.map(article => article.story) == stories
  claim keeps_pins(result, paper.pins_in_force)
  claim prints_all(result.greetings, paper.greetings)
  claim every fillers in result.fillers { keep_to(paper.choices, fillers) }

  galleys = set_all(stories, frame)
  needs = needs_of(galleys, frame)
  front = pinned_front(paper.pins_in_force, stories, needs, frame.grid())
  inside = frame.for_page(2).grid()
  news = lay_out(front, inside, paper.shuffle)
  greetings = print_greetings(paper, galleys, news, frame)
  seats = greetings.map(greeting => greeting.seat)
  pages = with_spare_pages(news, inside, seats.map(seat => seat.page).max() else 0)
  articles = pour_all(galleys, needs, pages, frame)
  proof lead_comes_first(pages)
  proof pinned_blocks_come_first(articles, front.blocks, pages)
  fillers = plug(pages, seats, frame, paper.dials.era, paper.choices, paper.shuffle)
  proof fillers_are_left_over(fillers, seats, pages)
  proof greetings_are_in_holes(greetings, fillers, news, pages, frame)
  prove every it in greetings { is_left_over(pages[it.seat.page - 1], it.seat.rect) } by {
    free_is_left_over(pages[it.seat.page - 1], it.seat.rect)
  }

  Edition {
    frame,
    articles,
    greetings,
    pages,
    fillers,
    held: front.blocks.map(block => stories[block.story].id),
  }
}

fn print_greetings(
  paper: Paper,
  galleys: [Galley],
  news: [Page],
  frame: Frame,
) -> List<PrintedGreeting> {
  claim prints_all(result, paper.greetings) and are_seated_fairly(result, news, frame)
  claim are_sized(result, frame.text_size, galleys.map(galley => galley.headline().size))

  cards = set_cards(paper.written_greetings(), galleys, paper.dials.era, frame)
  wanted = cards.map(card => card.formats(frame))
  seats = seat_all(wanted, news, frame)
  List.filled_by(cards.size, i => PrintedGreeting {
    greeting: cards[i].greeting,
    formats: wanted[i],
    seat: seats[i],
    area: frame.for_page(seats[i].page).area(seats[i].rect),
    contents: cards[i].print(seats[i].rect.span, seats[i].rect.height, frame),
  })
}

fn pour_all(galleys: [Galley], needs: [Need], pages: [Page], frame: Frame) -> List<Article> {
  // The needs by which the pages were judged to be full are these stories' own, and not overstated.
  proved require are_modest(needs, galleys, frame)
  proved require every i, page in pages { page.number == i + 1 and page.needs.value == needs }
  proved require every rank, galley in galleys {
    items_of(rank, pages.flat_map(page => page.blocks)) == galley.lines.size + 1
  }

  claim result.size == galleys.size
  claim every rank, article in result { is_poured(article, rank, galleys[rank], pages) }

  var articles = List<Article>(), broken = 0
  for rank, galley in galleys {
    invariant articles.size == rank

    blocks = blocks_of(rank, pages)
    proof parts_come_in_order(rank, pages)
    prove blocks == given_to(rank, pages)
    pieces = pour(galley, needs[rank], blocks, frame, mark(broken))
    articles.push(Article { story: galley.story, pieces })
    if blocks.size > 1 { broken += 1 }
  }

  articles
}

spec fn is_poured(article: Article, rank: Int, galley: Galley, pages: [Page]) -> Bool {
  article.story == galley.story
    and article.pieces.map(piece => piece.block) == given_to(rank, pages)
    and are_on_pages(article.pieces, pages.size)
}

fn blocks_of(story: Int, pages: [Page]) -> List<Block> {
  pages.flat_map(page => page.blocks).filter(block => block.story == story)
}

fn mark(number: Int) -> Text {
  if number < 26 { "{Char(u8(number) + 'A')}" } else { "{number + 1}" }
}
