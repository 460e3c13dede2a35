// How much of the grid a story needs. A story is printed as a row of items: first its head, which
// is the headline and any subheading and picture, and then each line of its text.
import ./grid { Notch, Rect }

// The notice above a story that's being continued takes this many rows.
pub const resuming_rows = 2

// A story isn't broken off with fewer lines than this in each of its columns.
pub const least_lines = 4

// A gap beside a picture is given up if it's this many rows deep, which is enough for a filler's
// box.
const shallowest_notch = 4

// The room that's taken above the text. The picture comes after `rows`, and text runs beside it.
// `awkwardness` is how bad this head would look, such as with a headline that only half fills it.
// A towering headline has so many lines that it's only used to keep its space from fillers.
pub data Head {
  rows: Size,
  awkwardness: Int = 0,
  is_towering: Bool = false,
  picture_span: Size = 0,
  picture_rows: Size = 0,
} where rows > 0

// `heads[n]` is for a block of n columns, and is none if the headline won't go in one so narrow.
pub data Need { lines: Size, heads: List<Head?> }

pub fn Need.items(self) -> Int { @lines + 1 }

// What's still to be printed of one story.
pub data Rest { need: read Need, printed: Size }

pub fn Rest.is_waiting(self) -> Bool { @printed < @need.items() }

pub fn Rest.head(self, span: Size) -> Head? {
  if @printed > 0 { Head { rows: resuming_rows } } else { try @need.heads.get(span) }
}

pub fn Rest.would_tower(self, span: Size) -> Bool { @head(span) is some(head) and head.is_towering }

fn Rest.lines(self) -> Int { @need.items() - max(@printed, 1) }

// The height that all the rest needs, in a block of this many columns.
pub fn Rest.whole_height(self, span: Size) -> Size? { @height_for(@lines(), span) }

// The height of the smallest part that's worth printing, with its line that says where it goes on.
pub fn Rest.least_height(self, span: Size) -> Size? {
  @height_for(min(@lines(), least_lines * span + 1), span)
}

fn Rest.height_for(self, lines: Int, span: Size) -> Size? {
  if span == 0 { return none }
  head = try @head(span)
  cells = lines + head.picture_span * head.picture_rows
  Size.of(head.rows + max(head.picture_rows, cells.ceil_div(span)))
}

// The corner of its block that a short story leaves for others, under its text and beside its
// picture.
pub fn Rest.notch(self, span: Size) -> Notch {
  head = @head(span) else return Notch {}
  if not (0 < head.picture_span < span) { return Notch {} }

  beside = span - head.picture_span
  text_rows = @lines().ceil_div(beside)
  if head.picture_rows - text_rows < shallowest_notch { return Notch {} }
  Notch { span: beside, top: head.rows + text_rows }
}

// This is what it means for a waiting story to fit a space.
pub fn Rest.fits(self, rect: Rect) -> Bool {
  // If this were too fussy, fillers could keep news off a page and break no rule. So a story fits
  // wherever all of it would go, and one that has begun fits any space that's seven rows deep.
  claim if @is_waiting() and @whole_height(rect.span) is some(whole) and rect.height >= whole {
    result
  }

  claim if @is_waiting() and @printed > 0 and rect.span > 0 and rect.height >= 7 { result }

  // Nor does any story need more than five rows under its head and its picture.
  claim if @is_waiting() and @head(rect.span) is some(head) and head.picture_span <= rect.span {
    result or rect.span == 0 or rect.height < head.rows + head.picture_rows + 5
  }

  @is_waiting() and @least_height(rect.span) is some(least) and rect.height >= least
}

// How many items a block that the story fits will hold.
pub fn Rest.items_held(self, rect: Rect) -> Size {
  claim if @is_waiting() { @printed + result <= @need.items() }

  head = @head(rect.span) else return 0
  cells = rect.span * (rect.height - head.rows) - head.picture_span * head.picture_rows
  lines = if cells >= @lines() { @lines() } else { max(cells - 1, 0) }
  if @printed == 0 { lines + 1 } else { lines }
}

// Editors dislike an awkward head, and text that's spread over several columns in a shallow strip.
pub fn Rest.shape_cost(self, span: Size) -> Int {
  head = @head(span) else return 0
  depth = (@whole_height(span) else head.rows) - head.rows
  head.awkwardness + if span > 1 { 15 * max(7 - depth, 0) } else { 0 }
}

// How many cells of the grid the whole story takes, in the shape that suits it best.
pub fn Need.usual_area(self) -> Int {
  rest = Rest { need: self, printed: 0 }
  var shapes = List<(Int, Int)>()
  for span in 1..@heads.size {
    if not rest.would_tower(span) and rest.whole_height(span) is some(height) {
      shapes.push((rest.shape_cost(span), span * height))
    }
  }

  shapes.min()?.1 else 0
}
