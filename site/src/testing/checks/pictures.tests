// Checks that the stories' pictures show, and that no column beside one is left bare.
import unicode
import ../../press/edition { Article, Edition }
import ../../press/frame { Area }
import ../../press/grid { Rect }
import ../../press/piece { Piece }
import ../../press/words { spell }
import ./ink { ink, moved, overlap, pieces_on }

pub fn check_pictures(edition: Edition) {
  expect most_bare_rows(edition) < 7
  for article in edition.articles { check_picture_shows(article) }
}

// A picture is scaled to cover its area, and the rest is cropped. Its shape was rounded down.
fn check_picture_shows(article: Article) {
  areas = article.pieces.filter_map(piece => piece.picture)
  shape = article.story.picture_shape else return
  expect areas.size == 1
  (width, height) = (areas[0].width, areas[0].height)
  expect width > 0 and height > 0
  expect 3 * (100 * height) >= 2 * (width * (shape + 1))
  expect 3 * (width * shape) >= 2 * (100 * height)
}

// The most rows in a run that have nothing printed in them, in a column beside any picture.
fn most_bare_rows(edition: Edition) -> Int {
  var most = 0
  for piece in edition.articles.flat_map(article => article.pieces) {
    picture = moved(piece.picture else continue, piece.area)
    (rect, frame) = (piece.block.rect, edition.frame.for_page(piece.block.page))
    inks = inks_on(edition, piece.block.page)
    for column in rect.column..rect.right() {
      var run = 0
      for top in rect.top..rect.bottom() {
        cell = frame.area(Rect { column, span: 1, top, height: 1 })
        is_bare = cell.y + cell.height > picture.y and not inks.any(it => overlap(it, cell))
        run = if is_bare { run + 1 } else { 0 }
        most = max(most, run)
      }
    }
  }

  most
}

fn inks_on(edition: Edition, page: Int) -> List<Area> {
  var inks = edition.fillers[page - 1].map(filler => filler.area)
    + edition.greetings.filter(it => it.seat.page == page).map(it => it.area)
  for piece in pieces_on(edition, page) {
    has_wide_word = widest_caption_word(piece) > edition.frame.width_of(1)
    for line in piece.lines + piece.notices {
      // A heading has the whole width of its block, even where it's ragged.
      is_heading = line.look.role is :headline | :subheading
      area = if is_heading {
        Area { ..ink(line), x: 0, width: piece.area.width }
      } else {
        ink(line)
      }

      inks.push(moved(area, piece.area))

      // Words that are wider than a column are kept whole, and may leave a caption very ragged.
      if line.look.role == :caption and has_wide_word and piece.picture is some(picture) {
        inks.push(moved(Area { ..area, x: picture.x, width: picture.width }, piece.area))
      }
    }

    if piece.picture is some(picture) { inks.push(moved(picture, piece.area)) }
  }

  inks
}

fn widest_caption_word(piece: Piece) -> Int {
  lines = piece.lines.filter(line => line.look.role == :caption)
  look = lines.first()?.look else return 0
  caption = lines.map(line => spell(line.words)).join("")
  unicode.words(caption).map(word => look.font.width(word) * look.size / 1000).max() else 0
}
