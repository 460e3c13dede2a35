// A plain model of the room that a story needs, to hold against the room that fillers have. It goes
// by the README and by the type that was printed, and shares no reckoning with head.stet or
// need.stet.
import ../../press/edition { Article, Edition }
import ../../press/frame { Frame }
import ../../press/grid { Rect }
import ../../press/need { Rest }
import ../../press/printing { Look, Role }
import ../../press/words { Word, spell }

// No story, begun or not, is kept waiting by fillers or greetings that have room for it.
pub fn check_room(edition: Edition) {
  slots = List.filled_by(edition.pages.size, i => filled_on(edition, i + 1))
  for span in 1..=edition.frame.columns {
    depths = slots.map(it => deepest(it, span, none))
    for rank, article in edition.articles {
      pages = article.pieces.map(piece => piece.block.page)
      for page in pages[0]..pages[pages.size - 1] {
        last_part = article.pieces.last_where(piece => piece.block.page == page)?.block.rect
        expect deepest(slots[page - 1], span, last_part)
          < min(7, 2 + lines_after(article, page).ceil_div(span))
      }

      height = rows_to_begin(article, span, edition.frame) else continue
      for page in 1..pages[0] { expect depths[page - 1] < height }

      // It would have been given such a space, whether or not this layout happened to leave one.
      rest = Rest { need: edition.pages[0].needs[rank], printed: 0 }
      expect rest.fits(Rect { column: 0, span, top: 0, height })
    }
  }
}

// The space on a page that went to invented fillers, ornaments, and the greetings from `first` on.
pub fn filled_on(edition: Edition, page: Int, first: Size = 0) -> List<Rect> {
  edition.fillers[page - 1].map(filler => filler.slot.rect)
    + edition.greetings[first..].filter(it => it.seat.page == page).map(it => it.seat.rect)
}

// The height of the tallest rectangle of this width that the slots cover between them. It has to
// begin lower than `last_part`, or level with it and to its right, and may do so within a slot.
pub fn deepest(slots: [Rect], span: Size, last_part: Rect?) -> Int {
  var most = 0
  for corner in slots {
    for left in corner.column..corner.right() {
      for first in max(left - span + 1, 0)..=left {
        var top = corner.top
        while last_part is some(part) and (top, first) <= (part.top, part.column) { top += 1 }
        floors = List.filled_by(span, i => floor_under(slots, first + i, top))
        most = max(most, (floors.min() else 0) - top)
      }
    }
  }

  most
}

fn floor_under(slots: [Rect], column: Int, top: Int) -> Int {
  slot = slots.first_where(it => it.column <= column < it.right() and it.top <= top < it.bottom())
    else return top
  floor_under(slots, column, slot.bottom())
}

// The lines of byline and text that are printed on later pages.
fn lines_after(article: Article, page: Int) -> Int {
  later = article.pieces.filter(piece => piece.block.page > page)
  later.sum(piece => piece.lines.count(line => line.look.role is :byline | :text))
}

// Rows that are enough for the head, and for all the text or four lines a column and a notice.
// There's none if a word of the headline is wider than the block.
fn rows_to_begin(article: Article, span: Size, frame: Frame) -> Int? {
  (width, row) = (frame.width_of(span), frame.leading())
  if look_of(article, :headline) is some(look) {
    if article.story.headline.any(word => word.width > width * 1000 / look.size) { return none }
  }

  // A row and a quarter is allowed for the rule above the head and the space round it.
  headings = depth_of(article, :headline, width) + depth_of(article, :subheading, width)
  head_rows = (headings + row * 5 / 4).ceil_div(row)
  lines = min(lines_after(article, 0), 4 * span + 1)
  shape = article.story.picture_shape else return head_rows + lines.ceil_div(span)

  // The press chooses how many columns a picture takes, so this allows for each choice. Beside
  // text, it may be a quarter taller than its shape.
  var most = 0
  for across in 1..=span {
    natural = max(frame.width_of(across) * shape / 100, row)
    height = min(if across < span { natural * 5 / 4 } else { natural }, 940)
    caption = depth_of(article, :caption, frame.width_of(across)) + frame.text_size / 2
    rows = (height + caption).ceil_div(row)
    most = max(most, max(rows, (lines + across * rows).ceil_div(span)))
  }

  head_rows + most
}

fn look_of(article: Article, role: Role) -> Look? {
  article.pieces[0].lines.first_where(line => line.look.role == role)?.look
}

fn depth_of(article: Article, role: Role, width: Int) -> Int {
  look = look_of(article, role) else return 0
  words =
    article.pieces[0].lines.filter(line => line.look.role == role).flat_map(line => line.words)
  leading = if role == :headline { headline_leading(words, look) } else { look.size * 120 / 100 }
  line_count(words, width * 1000 / look.size) * leading
}

// Lines that would be less than 2% of their size apart are opened to 6%.
fn headline_leading(words: [Word], look: Look) -> Int {
  tight = look.size * (if look.font.is_capitals { 92 } else { 105 }) / 100
  reach = look.font.reach(spell(words))
  ink = (reach.height + reach.depth) * look.size
  if 1000 * tight - ink < 20 * look.size { (ink + 60 * look.size).ceil_div(1000) } else { tight }
}

// Each line takes as many words as fit.
pub fn line_count(words: [Word], width: Int) -> Int {
  var count = 0, used = 0
  for word in rejoined(words, width) {
    if count == 0 or used + word.width > width { (count, used) = (count + 1, 0) }
    used += word.width + word.gap
  }

  count
}

// A word that was cut between two letters counts as one again, if it fits a line.
fn rejoined(words: [Word], width: Int) -> List<Word> {
  var found = List<Word>(), parts = List<Word>()
  for word in words {
    parts.push(word)
    if word.gap == 0 and word.text.chars.list().last() is not some('-' | '–' | '—' | '/') {
      continue
    }

    whole = Word { ..word, width: parts.sum(part => part.width) }
    if whole.width <= width { found.push(whole) } else { found += parts }
    parts.clear()
  }

  found
}
