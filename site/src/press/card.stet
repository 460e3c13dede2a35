// A card is a greeting that's been set in type, but hasn't yet been given a box.
import ./boxes {
  Part, depth_of, inner_width, inset, part_of, print_parts, top_inset, words_printed_as,
  words_set_as,
}
import ./faces { Font, em }
import ./frame { Area, Frame }
import ./galley { Galley }
import ./lines { balance }
import ./manuscript { measure_paragraphs, text_font }
import ./paper { Era, Greeting, greeting_reading }
import ./printing { Look, PrintedLine, words_printed }
import ./style
import ./typed { reading }
import ./words { Word, measure_uncut, spelling }

// Its parts are the title, each paragraph of the message, and the signature.
pub type Card { pub readonly greeting: Greeting, pub readonly parts: List<Part> }
  claim spelling(@parts.flat_map(part => part.words)) == greeting_reading(@greeting)
  claim spelling(words_set_as(:title, @parts)) == reading(@greeting.title)
  claim spelling(words_set_as(:message, @parts)) == reading(@greeting.message)

// A message is the size of the stories' text, and a title is no larger than any of their headlines.
pub spec fn is_sized(look: Look, text_size: Int, headline_sizes: [Int]) -> Bool {
  (look.role != :message or look.size == text_size)
    and (look.role != :title or every size in headline_sizes { look.size <= size })
}

const signature_font = Font { face: :serif_bold_italic }

// A verse keeps its lines. A message with more than this is run together, or it mightn't fit a
// page.
const most_paragraphs = 8

const tallest_photo = 500

// A box that leaves a photo lower than this is a last resort.
const cramped_photo = 150

// `galleys` are the stories, whose headlines no title may be larger than.
pub fn set_cards(greetings: [Greeting], galleys: [Galley], era: Era, frame: Frame) -> List<Card> {
  spec headline_sizes = galleys.map(galley => galley.headline().size)
  claim result.map(card => card.greeting) == greetings
  claim every card in result {
    every part in card.parts { is_sized(part.look, frame.text_size, headline_sizes) }
  }

  var largest_title = frame.text_size * 6 / 5
  for at, galley in galleys {
    invariant every i in 0..at { largest_title <= galleys[i].headline().size }

    largest_title = min(largest_title, galley.headline().size)
  }

  greetings.map(greeting => Card(greeting, largest_title, era, frame))
}

fn Card.new(greeting: Greeting, largest_title: Int, era: Era, frame: Frame) -> Card {
  claim result.greeting == greeting
  claim every part in result.parts { is_sized(part.look, frame.text_size, [largest_title]) }

  width = inner_width(frame, frame.width_of(1))
  title = title_look(greeting.title, largest_title, era, frame)
  message = Look { role: :message, font: text_font, size: frame.text_size }
  signature = Look { role: :signature, font: signature_font, size: frame.text_size * 9 / 10 }
  text = paragraphs_of(greeting.message, message, width)
  spec message_parts = text
  parts =
    [part_of(greeting.title, title, width)] + text + [part_of(greeting.signature, signature, width)]
  prove parts.filter(part => part.look.role == :message) == message_parts
  prove parts.filter(part => part.look.role == :title) == [parts[0]]
  Card { greeting, parts }
}

fn paragraphs_of(text: Str, look: Look, width: Int) -> List<Part> {
  claim spelling(result.flat_map(part => part.words)) == reading(text)
  claim every part in result { part.look == look }

  paragraphs = measure_paragraphs(text, look.measure_of(width))
  if paragraphs.count(words => not words.is_empty()) > most_paragraphs {
    [part_of(text, look, width)]
  } else {
    parts = paragraphs.map(words => Part { words, look })
    proof same_words(parts, paragraphs)
    parts
  }
}

proof fn same_words(parts: [Part], paragraphs: [List<Word>]) {
  require parts.size == paragraphs.size and every i, part in parts { part.words == paragraphs[i] }
  claim parts.flat_map(part => part.words) == paragraphs.flat_map(words => words)

  if parts.size > 0 { same_words(parts[1..], paragraphs[1..]) }
}

// A title is in the face of the quietest headlines. It shrinks by up to a third if that keeps a
// word such as "Congratulations" whole in one column.
fn title_look(title: Str, largest: Int, era: Era, frame: Frame) -> Look {
  font = style.period(era).headline.suiting(title)
  widest_word = measure_uncut(title, font).map(word => word.width).max() else 0
  whole = inner_width(frame, frame.width_of(1)) * em / max(widest_word, 1)
  Look {
    role: :title,
    font,
    size: if 2 * largest <= 3 * whole { min(largest, whole) } else { largest },
  }
}

// All of a photo shows, so a tall one is narrower than its box.
fn Card.photo_size(self, width: Int) -> (Int, Int)? {
  shape = (try @greeting.snapshot()).shape
  height = width * shape / 100
  if height <= tallest_photo {
    (width, height)
  } else {
    (tallest_photo * 100 / shape, tallest_photo)
  }
}

// The space between a picture and the words under it.
fn Card.picture_gap(self, frame: Frame) -> Int {
  if @parts.all(part => part.words.is_empty()) { 0 } else { frame.text_size / 4 }
}

// The least height for a box of this many columns. It has no room for an emblem.
fn Card.least_height(self, span: Int, frame: Frame) -> Int {
  width = inner_width(frame, frame.width_of(span))
  photo = if @photo_size(width) is some((_, height)) { height + @picture_gap(frame) } else { 0 }
  top_inset(frame) + photo + depth_of(@parts, width) + inset(frame)
}

fn smallest_emblem(frame: Frame) -> Int { 2 * frame.text_size }

// At this width a word would be cut between two letters, or the photo would be very small.
fn Card.is_cramped(self, span: Int, frame: Frame) -> Bool {
  width = inner_width(frame, frame.width_of(span))
  if @photo_size(width) is some((_, height)) and height < cramped_photo { return true }
  @parts.filter(part => part.words.any(word => word.is_cut_short())).any(part => {
    lines = balance(part.words, part.look.measure_of(width))
    lines.any(line => line.words.last() is some(word) and word.is_cut_short())
  })
}

// A size of box, in columns and rows.
pub data Format { span: Size, height: Size }

// The boxes that would hold the greeting, at every width, with the best first.
pub fn Card.formats(self, frame: Frame) -> List<Format> {
  var found = List<(Bool, Bool, Format)>()
  for span in 1..=frame.columns {
    (least, is_cramped) = (@least_height(span, frame), @is_cramped(span, frame))
    found.push((is_cramped, true, Format { span, height: frame.rows_for(least) }))
    if @greeting.emblem() is not none {
      height = frame.rows_for(least + smallest_emblem(frame) + @picture_gap(frame))
      found.push((is_cramped, false, Format { span, height }))
    }
  }

  found.sort_by(((is_cramped, is_plain, it)) => (is_cramped, is_plain, it.span * it.height))
  found.map(choice => choice.2)
}

// How many cells of the grid the greeting takes, in the box that suits it best.
pub fn Card.usual_area(self, frame: Frame) -> Int {
  best = @formats(frame)[0]
  best.span * best.height
}

// What's in a greeting's box, placed from its corner.
pub data Contents { picture: Area?, lines: List<PrintedLine> }

// It has just the words that were typed, each once and in order, and a place for any photo.
pub spec fn is_whole(contents: Contents, greeting: Greeting) -> Bool {
  opaque
  spelling(words_printed(contents.lines)) == greeting_reading(greeting)
    and spelling(words_printed_as(:title, contents.lines)) == reading(greeting.title)
    and spelling(words_printed_as(:message, contents.lines)) == reading(greeting.message)
    and (greeting.picture is not some(:snapshot(_)) or contents.picture is not none)
}

pub fn Card.print(self, span: Int, rows: Int, frame: Frame) -> Contents {
  claim is_whole(result, @greeting)
  claim every line in result.lines {
    any part in @parts { line.look == part.look }
  }

  (width, gap) = (inner_width(frame, frame.width_of(span)), @picture_gap(frame))
  var spare = rows * frame.leading() - @least_height(span, frame), size = @photo_size(width)
  if @greeting.emblem() is not none and spare - gap >= smallest_emblem(frame) {
    side = min(spare - gap, 2 * smallest_emblem(frame))
    (size, spare) = ((side, side), spare - gap - side)
  }

  var y = top_inset(frame) + spare / 2, picture: Area? = none
  if size is some((across, height)) {
    picture = Area { x: inset(frame) + (width - across) / 2, y, width: across, height }
    y += height + gap
  }

  Contents { picture, lines: print_parts(@parts, inset(frame), y, width) }
}
