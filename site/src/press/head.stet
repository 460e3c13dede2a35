// Works out a story's head for each width of block: its headline, its subheading and its picture.
import ./frame { Area, Frame }
import ./galley { Galley }
import ./headlines { most_lines }
import ./lines { Line, balance, widest, words_in }
import ./need { Head, Need, least_lines }
import ./paper { Shape }
import ./printing { leading_of }

const tallest_picture = 940

// However tall its headlines are, a story's picture isn't squeezed lower than this to make way.
const shortest_picture = 200

// Sooner than leave a hole to fillers, a headline's widest word is squeezed from this percentage of
// its block's width.
const most_fullness = 140

// This is worse than sending the story to the next page, so a draft that can avoid it wins.
const towering_cost = 2000

pub fn needs_of(galleys: [Galley], frame: Frame) -> List<Need> {
  claim result.size == galleys.size
  claim every i, galley in galleys { result[i].lines == galley.lines.size }
  claim are_modest(result, galleys, frame)

  galleys.map(galley => need_of(galley, frame))
}

pub spec fn are_modest(needs: [Need], galleys: [Galley], frame: Frame) -> Bool {
  opaque
  needs.size == galleys.size and every i, galley in galleys { is_modest(needs[i], galley, frame) }
}

pub fn need_of(galley: Galley, frame: Frame) -> Need {
  claim result.lines == galley.lines.size
  claim is_modest(result, galley, frame)

  heads = List.filled_by(frame.columns + 1, span => head_for(galley, span, frame))
  Need { lines: galley.lines.size, heads }
}

// Fillers get whatever a story is reckoned not to fit, so its need mustn't be overstated. It's only
// refused a width that a word of its headline won't go in, and its head has no row to spare.
spec fn is_modest(need: Need, galley: Galley, frame: Frame) -> Bool {
  opaque
  need.lines == galley.lines.size
    and need.heads.size == frame.columns + 1
    and every span in 1..need.heads.size { is_modest_head(need.heads[span], galley, span, frame) }
}

spec fn is_modest_head(found: Head?, galley: Galley, span: Size, frame: Frame) -> Bool {
  opaque
  (story, large, small) = (galley.story, galley.headline(), galley.subheading)
  (width, row) = (frame.width_of(span), frame.leading())
  head = found
    else return span < frame.columns
      and any word in story.headline { word.width > large.measure_of(width) }

  depth = balance(story.headline, large.measure_of(width)).size * galley.headline_spacing.leading
    + balance(story.subheading, small.measure_of(width)).size * leading_of(small)
  (head.rows - 1) * row < depth + row * 5 / 4
    and is_modest_picture(head.picture_span, head.picture_rows, galley, span, frame)
}

// A picture is at most a quarter taller than its shape, and never over 94 mm.
spec fn is_modest_picture(
  span: Size,
  rows: Size,
  galley: Galley,
  block_span: Size,
  frame: Frame,
) -> Bool {
  opaque
  if span == 0 { return rows == 0 }
  shape = galley.story.picture_shape else return false
  (width, row) = (frame.width_of(span), frame.leading())
  height = min(max(width * shape / 100, row) * 5 / 4, 940)
  span <= block_span and (rows - 1) * row < height + caption_depth(galley, width)
}

pub data HeadLines { headline: List<Line>, subheading: List<Line> }

pub fn break_head(galley: Galley, width: Int) -> HeadLines {
  claim words_in(result.headline) == galley.story.headline
  claim words_in(result.subheading) == galley.story.subheading
  claim result.headline == balance(galley.story.headline, galley.headline().measure_of(width))
  claim result.subheading == balance(galley.story.subheading, galley.subheading.measure_of(width))

  HeadLines {
    headline: balance(galley.story.headline, galley.headline().measure_of(width)),
    subheading: balance(galley.story.subheading, galley.subheading.measure_of(width)),
  }
}

pub fn break_caption(galley: Galley, width: Int) -> List<Line> {
  claim words_in(result) == galley.story.caption

  balance(galley.story.caption, galley.caption.measure_of(width))
}

pub fn height_of(galley: Galley, head: HeadLines) -> Int {
  head.headline.size * galley.headline_spacing.leading
    + head.subheading.size * leading_of(galley.subheading)
}

// The room under a picture for its caption, and a little space.
pub fn caption_depth(galley: Galley, width: Int) -> Int {
  break_caption(galley, width).size * leading_of(galley.caption) + galley.caption.size / 2
}

fn head_for(galley: Galley, span: Size, frame: Frame) -> Head? {
  claim if span > 0 { is_modest_head(result, galley, span, frame) }

  if span == 0 { return none }
  measure = galley.headline().measure_of(frame.width_of(span))
  is_too_wide = galley.story.headline.any(
    word => word.width > measure and 100 * word.width / measure > most_fullness
  )
  if is_too_wide and span < frame.columns { return none }

  head = break_head(galley, frame.width_of(span))
  fullness = 100 * widest(head.headline) / measure
  is_towering = head.headline.size > 2 * most_lines and span < frame.columns

  // A row and a bit is left for the rule above the head and the space round it.
  rows = frame.rows_for(height_of(galley, head) + frame.leading() * 5 / 4)

  // Across the whole front page any story has to be able to begin, so its picture makes way.
  most_rows = if span == frame.columns {
    frame.grid().rows - rows - least_lines - 1
  } else {
    frame.grid().rows
  }

  picture = fit_picture(galley, span, most_rows, frame)
    else PictureFit { span: 0, rows: 0, awkwardness: 0 }
  awkwardness = 2 * max(88 - fullness, 0)
    + 6 * max(fullness - 100, 0)
    + 40 * max(head.headline.size - most_lines, 0)
    + 250 * max(galley.least_span - span, 0)
    + picture.awkwardness
    + if is_towering { towering_cost } else { 0 }

  Head { rows, awkwardness, is_towering, picture_span: picture.span, picture_rows: picture.rows }
}

// The middle of a picture's room: all of it, or as much as leaves two thirds of the picture
// showing.
pub fn framed(room: Area, shape: Shape) -> Area {
  width = min(room.width, widest_picture(room.height, shape))
  height = min(room.height, 3 * width * shape / 200)
  Area {
    x: room.x + (room.width - width) / 2,
    y: room.y + (room.height - height) / 2,
    width,
    height,
  }
}

// Any wider, and a picture of this height would lose more than a third.
fn widest_picture(height: Int, shape: Shape) -> Int { 150 * height / (shape + 1) }

data PictureFit { span: Size, rows: Size, awkwardness: Int }

fn fit_picture(galley: Galley, block_span: Size, most_rows: Int, frame: Frame) -> PictureFit? {
  claim if result is some(fit) {
    is_modest_picture(fit.span, fit.rows, galley, block_span, frame)
  }

  shape = try galley.story.picture_shape
  fits = List.filled_by(
    block_span,
    i => picture_across(i + 1, block_span, most_rows, shape, galley, frame),
  )
  fits.filter_map(fit => fit).min_by(fit => fit.awkwardness)
}

fn picture_across(
  span: Size,
  block_span: Size,
  most_rows: Int,
  shape: Shape,
  galley: Galley,
  frame: Frame,
) -> PictureFit? {
  require 0 < span <= block_span and galley.story.picture_shape == shape
  claim if result is some(fit) {
    is_modest_picture(fit.span, fit.rows, galley, block_span, frame)
  }

  width = frame.width_of(span)
  (natural, caption) = (max(width * shape / 100, frame.leading()), caption_depth(galley, width))
  tallest = (most_rows * frame.leading() - caption).clamp(shortest_picture, tallest_picture)

  // A tall picture keeps to the columns that it can fill, or else is narrowed to stand in one.
  if span > 1 and width > widest_picture(tallest, shape) { return none }
  var rows = frame.rows_for(min(natural, tallest) + caption)

  // It's cropped a little if that lets the text beside it end level with it.
  beside = block_span - span
  level = if beside > 0 { galley.lines.size.ceil_div(beside) } else { rows }
  level_height = level * frame.leading() - caption
  if natural * 85 / 100 <= level_height <= min(natural * 5 / 4, tallest) { rows = level }

  blank_cells = max(beside * rows - galley.lines.size, 0)
  rows_under = max(galley.lines.size - beside * rows, 0).ceil_div(block_span)
  stub = if 0 < rows_under < 3 { 60 } else { 0 }
  cropping = max(natural - tallest, 0)
  misfit = ((width - galley.picture_width).abs() + cropping) / 4
  PictureFit { span, rows, awkwardness: misfit + 10 * blank_cells + stub }
}
