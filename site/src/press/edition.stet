// An Edition has everything that's drawn of a Paper, and `compose` makes one. The rules are stated
// here. sizing.stet and edition_making.stet do the work.
import ./card { Contents, Format, is_sized, is_whole, set_cards }
import ./fillers { Filler, are_in_holes, keep_to, plug }
import ./frame { Area, Frame }
import ./galley { Galley, set_all }
import ./grid { Rect, are_apart }
import ./head { are_modest, needs_of }
import ./headlines { headline_types, is_held_down }
import ./manuscript { HeadlineType, Manuscript, all_words, has_its_dials, manuscripts }
import ./need { Need }
import ./page { Block, Page, could_hold_lead, is_full, items_of }
import ./paper { Choices, Dials, Greeting, Paper, Pin, Story, story_reading }
import ./piece { Piece, has_headline_size, headline_of, pour, words_of }
import ./pins { pinned_front }
import ./search { follow_on, lay_out, with_spare_pages }
import ./seats { Seat, is_fair, news_on, seat_all }
import ./sizing { choose_sizes, gauge_of, without_numbers }
import ./typed { reading }
import ./words { spelling }

part edition_making, edition_lemmas

pub type Article { pub readonly story: Manuscript, pub readonly pieces: List<Piece> }
  // Every word is printed exactly once, and in order.
  claim words_of(@pieces) == all_words(@story)
  // The headline's words, and no others, are set as a headline, and all at one size.
  claim headline_of(@pieces) == @story.headline
  claim every piece in @pieces { has_headline_size(piece.lines, @story.headline_type.size) }
  // A reader is never sent back: to an earlier page, up this one, or to the left.
  claim every i in 1..@pieces.size { is_further_on(@pieces[i].block, @pieces[i - 1].block) }

pub fn Article.headline_size(self) -> Int { @story.headline_type.size }

spec fn is_further_on(next: Block, block: Block) -> Bool {
  next.page > block.page or (next.page == block.page and is_lower_or_right(next.rect, block.rect))
}

spec fn is_lower_or_right(rect: Rect, other: Rect) -> Bool {
  rect.top > other.top or (rect.top == other.top and rect.column > other.column)
}

// `formats` are the boxes that would have held it.
pub data PrintedGreeting {
  greeting: Greeting,
  formats: List<Format>,
  seat: Seat,
  area: Area,
  contents: Contents,
}

// The articles are in order of importance, and the greetings are in the order of their list.
pub type Edition {
  pub readonly frame: Frame,
  pub readonly articles: List<Article>,
  pub readonly greetings: List<PrintedGreeting>,
  pub readonly pages: List<Page>,
  // There's a list of these for each page.
  pub readonly fillers: List<List<Filler>>,
  // The ids of the stories that are held by their pins.
  pub readonly held: List<Int>,
}
  // A less important story never gets a larger headline than a more important one.
  claim every lesser in 0..@articles.size {
    every greater in 0..lesser {
      @articles[lesser].headline_size() <= @articles[greater].headline_size()
    }
  }
  // Nor is any headline smaller than the text.
  claim every article in @articles { article.headline_size() >= @frame.text_size }
  // No page is finished while a waiting story would fit on it.
  claim every page in @pages { is_full(page) }
  // That's judged over all the room that the page has, and with every story that's still waiting.
  claim every page in @pages { page.grid == @frame.for_page(page.number).grid() }
  claim follow_on(@pages)
  // So a filler only has space that no story has, and that no waiting story could use.
  claim @fillers.size == @pages.size
  claim every i, page in @pages {
    every filler in @fillers[i] { is_left_over(page, filler.slot.rect) }
  }
  // The same goes for a greeting, which no filler overlaps.
  claim every it in @greetings { is_in_a_hole(it.seat, @fillers, @pages) }
  claim every it in @greetings { is_left_over(@pages[it.seat.page - 1], it.seat.rect) }
  // No greeting waits while it would fit space that neither a story nor an earlier greeting has.
  claim are_seated_fairly(@greetings, @pages, @frame)
  claim are_sized(@greetings, @frame.text_size, @articles.map(article => article.headline_size()))
  // A story is printed in just the blocks that the pages gave it.
  claim every rank in 0..@articles.size {
    @articles[rank].pieces.map(piece => piece.block) == given_to(rank, @pages)
  }
  // The pages are numbered from 1, and every part of a story is on one of them.
  claim every i, page in @pages { page.number == i + 1 }
  claim every article in @articles { are_on_pages(article.pieces, @pages.size) }
  // The lead begins on the front page, whatever else wants the space.
  claim if @articles.size > 0 and could_hold_lead(@pages[0]) {
    @articles[0].pieces[0].block.page == 1
  }

pub fn Edition.article(self, id: Int) -> read Article? {
  @articles.first_where(article => article.story.id == id)
}

pub fn Edition.page_of_greeting(self, id: Int) -> Size? {
  @greetings.first_where(it => it.greeting.id == id)?.seat.page
}

// A pin for a story where it is now. Only a story that begins on the front page can have one.
pub fn Edition.pin_for(self, id: Int) -> Pin? {
  pieces = (try @article(id)).pieces
  block = (try pieces.first()).block
  if block.page > 1 { return none }
  Pin { id, rect: block.rect, grid: @frame.grid(), is_whole: pieces.size == 1 }
}

spec fn given_to(story: Int, pages: [Page]) -> [Block] {
  pages.flat_map(page => page.blocks).filter(block => block.story == story)
}

spec fn is_in_a_hole(seat: Seat, fillers: [List<Filler>], pages: [Page]) -> Bool {
  1 <= seat.page <= pages.size
    and pages[seat.page - 1].grid.is_free(pages[seat.page - 1].taken, seat.rect)
    and every filler in fillers[seat.page - 1] { are_apart(seat.rect, filler.slot.rect) }
}

spec fn are_seated_fairly(greetings: [PrintedGreeting], pages: [Page], frame: Frame) -> Bool {
  opaque
  seats = greetings.map(it => it.seat)
  every i, it in greetings { is_fair(it.seat, it.formats, seats[..i], pages, frame) }
}

spec fn are_sized(greetings: [PrintedGreeting], text_size: Int, headline_sizes: [Int]) -> Bool {
  opaque
  every it in greetings {
    every line in it.contents.lines { is_sized(line.look, text_size, headline_sizes) }
  }
}

// Each greeting that has words or a photo is printed once, and whole.
spec fn prints_all(printed: [PrintedGreeting], greetings: [Greeting]) -> Bool {
  printed.map(it => it.greeting) == greetings.filter(greeting => not greeting.is_blank())
    and every it in printed { is_whole(it.contents, it.greeting) }
}

spec fn are_on_pages(pieces: [Piece], last_page: Int) -> Bool {
  every piece in pieces { 1 <= piece.block.page <= last_page }
}

spec fn is_left_over(page: Page, rect: Rect) -> Bool {
  page.grid.is_free(page.taken, rect) and every story in 0..page.needs.size {
    not page.rest(story).fits(rect) or would_go_back(story, page, rect)
  }
}

spec fn would_go_back(story: Int, page: Page, rect: Rect) -> Bool {
  any block in page.blocks {
    block.story == story and not is_lower_or_right(rect, block.rect)
  }
}

// Whatever the shuffle, a story that its pin holds begins in the block that `pinned_front` gave it,
// and just those stories are said to be held.
spec fn keeps_pins(edition: Edition, pins: [Pin]) -> Bool {
  stories = edition.articles.map(article => article.story)
  pinned = pinned_front(pins, stories, edition.pages[0].needs.value, edition.frame.grid())
  edition.held == pinned.blocks.map(block => stories[block.story].id)
    and begin_as_pinned(edition.articles, pinned.blocks)
}

spec fn begin_as_pinned(articles: [Article], pinned: [Block]) -> Bool {
  opaque
  every rank, article in articles {
    pinned.filter(block => block.story == rank).is_prefix_of(article.pieces.map(it => it.block))
  }
}

spec fn types_of(paper: Paper) -> [HeadlineType] {
  stories = paper.stories.filter(story => not story.is_blank())
  headline_types(stories, paper.dials, gauge_of(stories, paper.written_greetings(), paper.dials))
}

pub fn compose(paper: Paper) -> Edition {
  // Every story that has anything in it is printed, and they keep their ranks.
  spec written = paper.stories.filter(story => not story.is_blank())
  claim result.articles.map(article => article.story.id) == written.map(story => story.id)

  // What's printed of each is just the words that were typed, each once and in order.
  claim every rank, story in written {
    spelling(words_of(result.articles[rank].pieces)) == story_reading(story)
      and spelling(headline_of(result.articles[rank].pieces)) == reading(story.headline)
  }

  claim every rank, story in written {
    has_its_dials(result.articles[rank].story, story, paper.dials)
  }

  claim result.articles.map(article => article.story.headline_type) == types_of(paper)
  claim keeps_pins(result, paper.pins_in_force)
  claim prints_all(result.greetings, paper.greetings)
  claim every fillers in result.fillers { keep_to(paper.choices, fillers) }

  (stories, greetings) =
    (paper.stories.filter(story => not story.is_blank()), paper.written_greetings())
  sizes = choose_sizes(stories, greetings, paper.dials)
  make_edition(manuscripts(stories, sizes.headlines, paper.dials, sizes.frame), paper, sizes.frame)
}

// The choices of fillers, which include what's struck out, move no story and no greeting.
pub proof fn choices_move_nothing(paper: Paper, choices: Choices) {
  claim if compose(paper) returns before {
    if compose(Paper { ..paper, choices }) returns after {
      after.articles == before.articles and after.greetings == before.greetings
    }
  }
}

// The headline is no smaller than it was, or else any more would break the rule about rank.
spec fn is_not_shrunk(before: Edition, after: Edition, rank: Int) -> Bool {
  after.articles[rank].headline_size() >= before.articles[rank].headline_size()
    or is_held_down(after.articles.map(article => article.story.headline_type), rank)
}

// Two papers may differ in the Headlines dial and in any of their stories' numbers. A story that's
// at least as loud in the second has at least as large a headline there, but for its rank.
pub proof fn turning_up_shrinks_nothing(paper: Paper, turned: Paper, rank: Size) {
  spec stories = paper.stories.filter(story => not story.is_blank())
  spec others = turned.stories.filter(story => not story.is_blank())

  require without_numbers(stories) == without_numbers(others)
    and paper.greetings == turned.greetings
  require turned.dials == Dials { ..paper.dials, loudness: turned.dials.loudness }
  require rank < stories.size
    and stories[rank].dials_under(paper.dials).loudness
      <= others[rank].dials_under(turned.dials).loudness

  claim if compose(paper) returns before {
    if compose(turned) returns after { is_not_shrunk(before, after, rank) }
  }
}
