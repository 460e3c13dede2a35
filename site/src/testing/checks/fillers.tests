// Checks an edition's invented fillers against the paper's choices, by what's printed in them.
import ../../press/edition { Edition }
import ../../press/fillers { Filler }
import ../../press/paper { Paper }
import ../../press/words { spell }
import ../papers { titles_for }

pub fn check_fillers(paper: Paper, edition: Edition) {
  choices = paper.choices
  for fillers in edition.fillers {
    has_ornament = fillers.any(filler => filler.slot.kind == :ornament)
    for title in titles_for(paper.dials.era) {
      is_on = if title == "The Weather" { choices.has_weather } else { choices.has_advertisements }
      is_barred = not is_on or choices.struck_out.has(title)
      expect count_of(title, fillers) <= if is_barred { 0 } else { 1 }

      // There's only an ornament where the advertisements have run out.
      if has_ornament and not is_barred and title != "The Weather" {
        expect fillers.any(filler => filler.blurb?.title == title)
      }
    }

    for filler in fillers {
      expect filler.lines.is_empty() == (filler.slot.kind == :ornament)
      expect choices.has_guest_book or filler.slot.kind != :guest_book
    }
  }
}

fn count_of(title: Str, fillers: [Filler]) -> Int {
  texts = fillers.filter(filler => filler.slot.kind != :guest_book).map(text_of)
  texts.count(text => text == title or [" ", ":"].any(next => text.starts_with("{title}{next}")))
}

fn text_of(filler: Filler) -> Text { filler.lines.map(line => spell(line.words)).join("").trim() }
