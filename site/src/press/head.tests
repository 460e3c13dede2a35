import ../testing/papers { sample_with }
import ./edition { compose }
import ./paper { Dials }

// How far the letters reach above and below the baseline was read from the fonts, in thousandths.
test "a J, an accent or an emoji in a loud headline is clear of the next line" {
  (headline, height, depth) = each(
    ("John and June Mark Fifty Happy Years", 742, 200),
    ("Grandma Renée Weds Émile Müller", 927, 14),
    ("Happy 🎂 Birthday 🎉 Grandma 🎈 Jo", 930, 245),
  )

  paper = sample_with(0, headline, Dials { era: :tabloid, loudness: 9 })
  lines = compose(paper).articles[0].pieces[0].lines
  expect lines[1].look.role == :headline
  expect lines[1].y - lines[0].y > (height + depth) * lines[0].look.size / 1000
}

test "a headline of plain capitals is set tight" {
  paper = sample_with(0, "Margaret Retires at Last", Dials { era: :tabloid, loudness: 11 })
  lines = compose(paper).articles[0].pieces[0].lines
  expect lines[..3].map(line => (line.look.size, line.y)) == [(325, 305), (325, 604), (54, 691)]
}
