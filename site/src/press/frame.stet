// Where the grid lies on a sheet of A4. Lengths are in tenths of a millimeter.
import ./grid { Grid, Rect }

pub const sheet_width = 2100
pub const sheet_height = 2970
pub const margin = 90
pub const gutter = 34
pub const page_width = sheet_width - 2 * margin

const below_masthead = 436
const below_folio = 190

pub data Area { x: Int, y: Int, width: Int, height: Int }

pub data Frame { columns: Size, text_size: Int, is_front: Bool = true }

pub fn Frame.for_page(self, number: Int) -> Frame { Frame { ..self, is_front: number == 1 } }

// The distance from one line of text to the next. It's the height of a row.
pub fn Frame.leading(self) -> Int { @text_size * 6 / 5 }

pub fn Frame.baseline(self, row: Int) -> Int { row * @leading() + @text_size * 9 / 10 }

pub fn Frame.grid(self) -> Grid { Grid { columns: @columns, rows: @height() / @leading() } }

pub fn Frame.rows_for(self, height: Int) -> Size { height.ceil_div(@leading()) }

pub fn Frame.left_of(self, column: Int) -> Int { column * (page_width + gutter) / @columns }

pub fn Frame.width_of(self, span: Int) -> Int { @left_of(span) - gutter }

pub fn Frame.area(self, rect: Rect) -> Area {
  // What's left over after the last whole row is shared between the top and the bottom.
  first_row = @top() + @height() % @leading() / 2
  Area {
    x: margin + @left_of(rect.column),
    y: first_row + rect.top * @leading(),
    width: @width_of(rect.span),
    height: rect.height * @leading(),
  }
}

fn Frame.top(self) -> Int {
  if @is_front { below_masthead } else { below_folio }
}

fn Frame.height(self) -> Int { sheet_height - margin - @top() }
