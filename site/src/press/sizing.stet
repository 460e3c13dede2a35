// Chooses the sizes of the headlines and of the text. Each depends on the other, since a headline
// aims at a size that goes by the text's, and the text has the room that the headlines leave. But a
// louder page has smaller text, so a headline that went by the real text would shrink as the dial
// went up. So the text is sized three times, and the headlines go by the first two:
//
// 1. For a trial page with Headlines at 1. The real text is never larger than this.
// 2. For a trial page at the usual stop. These two make the gauge, which is the same wherever the
//    dial is, and headlines.stet chooses the headlines by that.
// 3. For the real page, in the room that those headlines leave, and no larger than the least of
//    them.
import ./card { set_cards }
import ./frame { Frame }
import ./galley { set_all }
import ./head { needs_of }
import ./headlines { Gauge, headline_types, rough_type, usual_stop }
import ./manuscript { HeadlineType, manuscripts }
import ./page { Page }
import ./paper { Dials, Greeting, Story }

// These are about 8 and 15 points. Text is smaller still if a column would be under eleven ems
// wide, so it's about 7 points in six columns, or if a headline is smaller.
const smallest_text = 28
const largest_text = 52

// The text's size is the frame's.
pub data Sizes { headlines: List<HeadlineType>, frame: Frame }

// The stories come in order of importance.
pub fn choose_sizes(stories: [Story], greetings: [Greeting], dials: Dials) -> Sizes {
  claim result.headlines == headline_types(stories, dials, gauge_of(stories, greetings, dials))
  claim result.frame.is_front
  claim every headline in result.headlines { result.frame.text_size <= headline.size }

  gauge = gauge_of(stories, greetings, dials)
  headlines = headline_types(stories, dials, gauge)
  largest = min(gauge.quiet, headlines.last()?.size else gauge.quiet)
  frame = choose_frame(stories, headlines, greetings, dials, largest)
  Sizes { headlines, frame }
}

// Neither the Headlines dial nor a story's number comes into this.
pub fn gauge_of(stories: [Story], greetings: [Greeting], dials: Dials) -> Gauge {
  claim result.usual <= result.quiet

  plain = without_numbers(stories)
  quiet = trial_text_size(Dials { ..dials, loudness: 1 }, plain, greetings, largest_text)
  usual = trial_text_size(Dials { ..dials, loudness: usual_stop }, plain, greetings, quiet)
  Gauge { quiet, usual }
}

pub fn without_numbers(stories: [Story]) -> List<Story> {
  stories.map(story => Story { ..story, loudness: none })
}

// About how large the text would be at these dials. There's no gauge yet, so the headlines are the
// rough ones of a full page, whose text is the smallest.
fn trial_text_size(dials: Dials, stories: [Story], greetings: [Greeting], largest: Int) -> Int {
  claim result <= largest

  types = List.filled_by(
    stories.size,
    rank => rough_type(stories[rank].headline, rank, dials, smallest_text),
  )
  choose_frame(stories, types, greetings, dials, largest).text_size
}

// Picks the largest text at which the news and the greetings leave a tenth of the front page for
// invented fillers, and the lead can begin there.
fn choose_frame(
  stories: [Story],
  types: [HeadlineType],
  greetings: [Greeting],
  dials: Dials,
  largest: Int,
) -> Frame {
  claim result.is_front and result.text_size <= largest

  var frame = Frame { columns: dials.columns, text_size: largest }
  var high = min(frame.width_of(1) / 11, largest)
  var low = min(smallest_text, high)
  while low < high {
    frame.text_size = (low + high + 1) / 2
    galleys = set_all(manuscripts(stories, types, dials, frame), frame)
    front = Page.front(frame.grid(), needs_of(galleys, frame))
    area = front.needs.sum(need => need.usual_area())
      + set_cards(greetings, galleys, dials.era, frame).sum(card => card.usual_area(frame))
    if 100 * area <= 88 * frame.grid().area()
        and (stories.is_empty() or front.has_room_for_lead()) {
      low = frame.text_size
    } else {
      high = frame.text_size - 1
    }
  }

  Frame { ..frame, text_size: low }
}
