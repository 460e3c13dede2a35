// Checks the sizes of an edition's headlines, by the lines that were printed.
import ../../press/edition { Edition }
import ../../press/printing { PrintedLine }

pub fn check_headlines(edition: Edition) {
  var largest_allowed = Int.max_value(), tallest_allowed = Int.max_value()
  for article in edition.articles {
    lines = article.pieces[0].lines.filter(line => line.look.role == :headline)
    expect lines.flat_map(line => line.words) == article.story.headline
    for line in lines {
      expect line.look.size <= largest_allowed and capital_height(line) <= tallest_allowed
      expect line.look.size >= edition.frame.text_size
      (largest_allowed, tallest_allowed) = (line.look.size, capital_height(line))
    }
  }
}

pub fn headline_lines(edition: Edition, rank: Size) -> List<PrintedLine> {
  edition.articles[rank].pieces[0].lines.filter(line => line.look.role == :headline)
}

// How tall the capitals of a line are. These heights were read from the letter H in each font.
pub fn capital_height(line: PrintedLine) -> Int {
  line.look.size * match line.look.font.face.family {
    "roman" | "spare-roman" => 655
    "gothic" | "spare-gothic" => 688
    else => 729
  }
}
