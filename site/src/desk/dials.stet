// The three dials, and the button that searches again.
import icons { Icon }
import ../press/paper { Dials, Era }
import ../press/style { period }
import ./knob { Knob }
import ./work

table mood(loudness: Int) -> Str {
  1..=2  => "Sober"
  3..=4  => "Respectable"
  5..=6  => "Lively"
  7..=8  => "Breathless"
  9..=10 => "Scandalous"
  else   => "Sensational"
}

fn numerals(from: Int, count: Size) -> List<Text> { List.filled_by(count, i => "{from + i}") }

pub view DialPanel() {
  live dials = work.current.dials
  live has_room_to_spare = not work.printed.articles.is_empty()
    and work.printed.fillers[0].any(filler => filler.slot.kind == :guest_book)

  <section class="dials" aria-label="Dials">
    <Knob
      class="loudness"
      label="Headlines"
      stops={numerals(1, 11)}
      at={@dials.loudness - 1}
      reading={mood(@dials.loudness)}
      on.turn={work.turn("loudness", Dials { ..@dials, loudness: value + 1 })}
    />
    <Knob
      label="Period"
      stops={Era.all.map(era => "{period(era).year}")}
      at={Int(@dials.era)}
      reading={period(@dials.era).title}
      on.turn={work.turn("period", Dials { ..@dials, era: Era.all[value] })}
    />
    <Knob
      label="Columns"
      stops={numerals(2, 5)}
      at={@dials.columns - 2}
      reading="{@dials.columns} across"
      on.turn={work.turn("columns", Dials { ..@dials, columns: value + 2 })}
    />
    <button class="reshuffle" on.click={work.reshuffle()}>
      <Icon name={icons.shuffle}/>"Reshuffle"
    </button>
    if @has_room_to_spare {
      <p class="muted advice">
        "There’s room to spare. Try fewer columns, louder headlines or a picture."
      </p>
    }
  </section>
}
