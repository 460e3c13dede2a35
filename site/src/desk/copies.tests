import test_tabs { BrowserTab, css, open_tab }
import ../press/edition { compose }
import ../press/paper { Dials, Greeting, Pin, Story }
import ../testing/controls {
  choose_from_menu, give_photo, open_file, pick, question, replace_with_file, set_loudness,
  turn_columns, turn_headlines, turn_period, write_greeting,
}
import ../testing/reading {
  layout, listed, photo_count, places, printed, sample_ids, times_printed,
}

with test_tabs

test "a blank paper says what to do, and Undo's keys bring the last one back" {
  set_time_limit(120s)
  tab = open_tab("/")
  tab.click("Edit Cat Not Consulted")
  choose_from_menu(tab, "Start a blank paper")
  expect tab.count(css(".piece")) == 0 and tab.has_text(css(".desk"), "No news yet.")
  tab.press("ctrl+z")
  expect tab.count(css(".piece")) == 8
  tab.press("ctrl+shift+z")
  choose_from_menu(tab, "Bring back the sample")
  expect tab.count(css(".summary")) == 8
}

fn dial_readings(tab: BrowserTab) -> List<Text> { tab.texts(css(".knob .is-chosen")) }

test "a blank paper has only a name and keeps the dials, and the sample has its own" {
  tab = open_tab("/")
  turn_period(tab, :tabloid)
  turn_columns(tab, 3)
  turn_headlines(tab, 9)
  choose_from_menu(tab, "Start a blank paper")
  expect dial_readings(tab) == ["9", "1985", "3"]
  tab.click("Masthead")
  expect ["Name of the paper", "Motto", "Place", "Date"].map(field => tab.value(field))
    == ["The Family Times", "", "", ""]

  choose_from_menu(tab, "Bring back the sample")
  expect dial_readings(tab) == ["6", "1927", "5"]
}

test "a saved copy opens in another browser as the same page" {
  set_time_limit(120s)
  tab = open_tab("/")
  turn_period(tab, :tabloid)
  tab.click("Pin Cat Not Consulted")
  tab.click("Reshuffle")
  choose_from_menu(tab, "Save a copy as a file")

  other = open_tab("/", browser: "laptop")
  open_file(other, tab.downloads()[0].body)
  expect other.texts(css(".sheet")) == tab.texts(css(".sheet"))
  expect places(other, [1, 2, 3, 4, 5]) == places(tab, [1, 2, 3, 4, 5])
}

test "a copy carries its photos, and only those" {
  set_time_limit(120s)
  tab = open_tab("/")
  photo = "data:image/png;base64,AAAA"
  story = `{"id": 1, "picture": {"source": {"photo": "used"}}}`
  open_file(
    tab,
    `{"paper": {"stories": [STORY]}, "album": {"photos": {"used": "PHOTO", "spare": ""}}}`
      .replace("STORY", story)
      .replace("PHOTO", photo).bytes,
  )
  expect tab.attribute(css(".story-1 image"), "href") == photo
  choose_from_menu(tab, "Save a copy as a file")
  saved = tab.downloads()[0].body
  expect saved.contains(photo) and not saved.contains("spare")
}

test "a file that isn't a sound paper is refused" {
  set_time_limit(120s)
  tab = open_tab("/")
  contents = each(
    "Dear all,",
    `{"paper": {"stories": [{"id": 1}, {"id": 1}]}, "album": {}}`,
    `{"paper": {"stories": [{"id": 9223372036854775807}]}, "album": {}}`,
    `{"paper": {"dials": {"columns": 0}}, "album": {}}`,
    `{"paper": {"greetings": [{"id": 1}, {"id": 1}]}, "album": {}}`,
    `{"paper": {"greetings": [{"id": 9223372036854775807}]}, "album": {}}`,
    `{"paper": {"greetings": [{"id": 1, "title": "Forty-one characters are just one too many"}]}, "album": {}}`,
  )

  open_file(tab, contents.bytes)
  expect tab.is_visible("That isn’t a paper that was saved from this page.")
  expect tab.count(css(".piece")) == 8
}

test "a copy that was saved just after pinning opens as the same page" {
  set_time_limit(120s)
  tab = open_tab("/")
  tab.click("Edit Cat Not Consulted")
  tab.paste("Byline", "By Me")
  tab.click("All stories")
  tab.click("Pin Giant Cake Crosses Town Under Escort")
  choose_from_menu(tab, "Save a copy as a file")

  (other, all) = (open_tab("/", browser: "laptop"), sample_ids)
  open_file(other, tab.downloads()[0].body)
  expect places(other, all) == places(tab, all)
}

test "a copy opens with a story whose pin gave way still held where it was" {
  set_time_limit(120s)
  tab = open_tab("/")
  tab.click("Pin Husband Braces for Weekday Supervision")
  tab.click("Pin Giant Cake Crosses Town Under Escort")
  turn_headlines(tab, 7)
  tab.click("Pin Husband Braces for Weekday Supervision")
  tab.click("Reshuffle")
  choose_from_menu(tab, "Save a copy as a file")

  other = open_tab("/", browser: "laptop")
  open_file(other, tab.downloads()[0].body)
  expect places(other, [1, 2, 3, 4, 5]) == places(tab, [1, 2, 3, 4, 5])
}

// A pin may be waiting to come into force, or be out and still in force. The file is opened over a
// paper that may have the same stories and pins, or others.
test "a paper opens exactly as it was saved, whatever was there before" {
  set_time_limit(120s)
  pin = compose(sample.retirement()).pin_for(3) else panic("the cake isn't in front")
  states: List<List<Pin>> = [[], [pin]]
  (tab, there) = (open_tab("/"), Paper { ..sample.retirement(), pins_in_force: each(states) })
  for pins in states {
    for pins_in_force in states {
      for (count, columns) in [(8, 5), (7, 5), (8, 4)] {
        stories = there.stories[..count]
        paper = Paper {
          ..there,
          stories,
          dials: Dials { columns },
          pins,
          pins_in_force,
          shuffle: 1,
        }

        tab.store(:local, "paper", json.encode(there))
        open_file(tab, json.encode(PaperFile { paper, album: Album {} }).bytes)
        expect tab.stored(:local, "paper") == json.encode(paper)
      }
    }
  }
}

const other_paper = `{"paper": {"stories": [{"id": 1, "headline": "Other News", "picture": {"source": {"photo": "other"}}}]}, "album": {"photos": {"other": "data:image/png;base64,AAAA"}}}`

// Changes a word of the lead and gives it a photo. Returns what the lead then shows.
fn write_own_lead(tab: BrowserTab) -> (Text, Text?) {
  tab.click("Edit Margaret Retires at Last")
  tab.type("Headline", "Peggy Retires at Last")
  give_photo(tab)
  expect photo_count(tab) == 1 and lead(tab).0 == "Peggy Retires at Last"
  lead(tab)
}

fn lead(tab: BrowserTab) -> (Text, Text?) {
  (printed(tab, 1, "headline"), tab.attribute(css(".story-1 image"), "href"))
}

fn all_stored(tab: BrowserTab) -> List<(Text, Text?)> {
  tab.stored_keys(:local).sorted().map(key => (key, tab.stored(:local, key)))
}

table Way | stories_after: Int {
  blank   | 0
  sample  | 8
  file    | 1
}

fn start(tab: BrowserTab, way: Way) {
  match way {
    :blank => choose_from_menu(tab, "Start a blank paper")
    :sample => choose_from_menu(tab, "Bring back the sample")
    :file => open_file(tab, other_paper.bytes)
  }
}

test "Cancel and Escape change nothing, not even the photos" {
  set_time_limit(120s)
  tab = open_tab("/")
  own = write_own_lead(tab)
  before = all_stored(tab)
  for way in Way.all {
    for escapes in [false, true] {
      start(tab, way)
      expect tab.is_visible(question) and tab.is_focused("Cancel")
      tab.press("ctrl+z")
      if escapes { tab.press("escape") } else { tab.click("Cancel") }
      expect not tab.is_visible(question) and lead(tab) == own and all_stored(tab) == before
    }
  }

  tab.reload()
  expect lead(tab) == own and tab.downloads().is_empty()
}

test "a paper is replaced once that's agreed, with a copy if one is asked for, and Undo takes it back" {
  set_time_limit(120s)
  tab = open_tab("/")
  own = write_own_lead(tab)
  for i, way in Way.all {
    for (answer, copies) in [("Replace", i), ("Save a copy and replace", i + 1)] {
      start(tab, way)
      tab.click(answer)
      expect not tab.is_visible(question) and tab.count(css(".summary")) == way.stories_after
      expect printed(tab, 1, "headline") != own.0 and tab.downloads().size == copies
      tab.click("Undo")
      expect lead(tab) == own
    }
  }

  tab.reload()
  expect lead(tab) == own
  expect tab.downloads().all(it => it.text().contains(own.0) and it.text().contains(own.1 else "?"))
}

test "the copy that was saved on the way to a blank paper opens with no question" {
  set_time_limit(120s)
  tab = open_tab("/")
  own = write_own_lead(tab)
  start(tab, :blank)
  tab.click("Save a copy and replace")
  expect tab.count(css(".piece")) == 0
  open_file(tab, tab.downloads()[0].body)
  expect not tab.is_visible(question) and lead(tab) == own
}

test "dials and pins aren't asked about, and nor is a file that isn't a paper" {
  set_time_limit(120s)
  tab = open_tab("/")
  turn_period(tab, :tabloid)
  tab.click("Pin Cat Not Consulted")
  tab.click("Reshuffle")
  start(tab, :blank)
  expect not tab.is_visible(question) and tab.count(css(".piece")) == 0

  tab.click("Write a story")
  tab.paste("Headline", "Mine")
  open_file(tab, "hello".bytes)
  expect tab.is_visible("That isn’t a paper that was saved from this page.")
  expect not tab.is_visible(question) and printed(tab, 1, "headline") == "Mine"
}

test "any change to the sample's stories or masthead is someone's work, while it has a story" {
  var paper = sample.retirement()
  expect not has_own_work(paper)
  match each(0..7) {
    0 => paper.masthead.date = "Sunday"
    1 => paper.stories[7].body += "!"
    2 => paper.stories[2].picture = none
    3 => paper.stories.swap(0, 1)
    4 => paper.stories.truncate(7)
    5 => paper.stories[7].loudness = paper.dials.loudness
    else => paper.stories.push(Story { id: 9 })
  }

  expect has_own_work(paper) and not has_own_work(Paper { ..paper, stories: [] })
}

test "any greeting is someone's work, even a blank one" {
  expect has_own_work(Paper {
    ..each(sample.retirement(), Paper {}),
    greetings: [Greeting { id: 1 }],
  })
}

test "the copy has what another tab wrote while the question was up" {
  set_time_limit(120s)
  (tab, other) = (open_tab("/"), open_tab("/"))
  other.click("Edit Cat Not Consulted")
  other.type("Byline", "By Me")
  start(tab, :blank)
  other.type("Headline", "Cat Furious")
  tab.click("Save a copy and replace")
  expect tab.downloads()[0].text().contains("Cat Furious") and other.count(css(".piece")) == 0
}

// Whether the paper is in °C, and whether anything is struck out.
fn choices_made(tab: BrowserTab) -> (Bool, Bool) {
  tab.click("Greetings")
  is_celsius = tab.attribute("°C", "aria-pressed") == "true"
  (is_celsius, not tab.is_disabled("Bring back all that’s struck out"))
}

test "greetings, their photos and the choices go with the paper" {
  set_time_limit(120s)
  (tab, all) = (open_tab("/"), sample_ids)
  write_greeting(tab, "From Table 1")
  give_photo(tab)
  tab.click("All greetings")
  tab.click("°C")
  pick(tab, "Barber", "Strike out")
  tab.click("Stories")
  tab.click("Edit Giant Cake Crosses Town Under Escort")
  give_photo(tab)
  tab.reload()
  expect photo_count(tab) == 2
  before = (tab.texts(css(".sheet")), places(tab, all))

  start(tab, :blank)
  tab.click("Save a copy and replace")
  expect choices_made(tab) == (false, false) and tab.count(css(".summary")) == 0

  // Another browser has only the file to get the photos from.
  for it in [tab, open_tab("/", browser: "laptop")] {
    open_file(it, tab.downloads()[0].body)
    expect choices_made(it) == (true, true) and times_printed(it, "Barber") == 0
    expect photo_count(it) == 2 and (it.texts(css(".sheet")), places(it, all)) == before
  }

  tab.click("Edit From Table 1")
  tab.click("Delete")
  expect photo_count(tab) == 1
  tab.click("Undo")
  tab.reload()
  expect photo_count(tab) == 2 and tab.count(css(".greeting image[href]")) == 1
}

// Each of `expected` is how a story, greeting or filler begins and where it is. There are no
// others.
fn check_places(tab: BrowserTab, expected: [(Text, Text)]) {
  expect tab.count(css(".piece, .filler, .greeting")) == expected.size
  for (words, place) in expected {
    expect tab.texts(css("g[transform='translate({place})']"))[0].starts_with(words)
  }
}

// This is how the sample was saved before there were greetings, with two pins and one reshuffle.
const copy_before_greetings: [u8] = embed "copy_before_greetings.json"

// These are where the program that saved that copy put each story and filler.
const places_before_greetings: List<(Text, Text)> = [
  ("Margaret", "90 451"),
  ("Husband", "480 1471"),
  ("Giant", "871 1981"),
  ("Cousins", "90 1471"),
  ("Cat", "1653 1471"),
  ("Granddaughter", "1262 1471"),
  ("Missing", "1653 2151"),
  ("A Letter", "1653 1811"),
  ("Learn to Charleston", "1262 1845"),
  ("The Weather", "90 1981"),
  ("Own a Wireless!", "90 2253"),
  ("The Marvel Six", "90 2559"),
  ("Wanted", "480 1981"),
  ("Crumb’s Bakery", "480 2253"),
  ("Family Portraits", "480 2559"),
  ("Found", "1653 2423"),
]

test "an older copy opens as it was, and a choice isn't asked about but a greeting is" {
  set_time_limit(120s)
  tab = open_tab("/")
  open_file(tab, copy_before_greetings)
  check_places(tab, places_before_greetings)

  tab.click("Greetings")
  expect tab.has_text(css(".desk"), "No greetings yet.")
  expect ["Weather", "Advertisements", "Guest book"].all(switch => tab.is_checked(switch))
  tab.click("Weather")
  start(tab, :blank)
  expect not tab.is_visible(question) and tab.count(css(".piece")) == 0

  write_greeting(tab, "From Table 1")
  start(tab, :sample)
  expect tab.is_visible(question)
}

test "a story's number is kept, asked about and copied, and one outside 1 to 11 is refused" {
  set_time_limit(120s)
  tab = open_tab("/")
  set_loudness(tab, 1, "9")
  before = (layout(tab), tab.texts(css(".sheet")))
  tab.reload()
  expect (layout(tab), tab.texts(css(".sheet"))) == before

  start(tab, :blank)
  tab.click("Save a copy and replace")
  expect tab.count(css(".piece")) == 0
  file = tab.downloads()[0].text()
  open_file(tab, file.bytes)
  expect (layout(tab), tab.texts(css(".sheet"))) == before and listed(tab) == [(1, "Loudness 9")]

  stored = all_stored(tab)
  for number in ["12", "0", "-1", "9.5"] {
    tab.reload()
    open_file(tab, file.replace(`"loudness":9`, `"loudness":` + number).bytes)
    expect tab.is_visible("That isn’t a paper that was saved from this page.")
    expect not tab.is_visible(question) and all_stored(tab) == stored
    expect (layout(tab), tab.texts(css(".sheet"))) == before
  }
}

// The program saved this before a story could have a loudness. It has two pins and three greetings.
const copy_before_loudness: [u8] = embed "copy_before_loudness.json"

// These are where that program put each story, greeting and filler.
const places_before_loudness: List<(Text, Text)> = [
  ("Margaret", "90 451"),
  ("Husband", "480 1471"),
  ("Giant", "871 1981"),
  ("Cousins", "90 1471"),
  ("Cat", "1653 1471"),
  ("Granddaughter", "1262 1471"),
  ("Missing", "1653 2151"),
  ("A Letter", "1653 1811"),
  ("From Table 1", "90 1981"),
  ("From Table 2", "480 1981"),
  ("From Table 3", "90 2219"),
  ("Wanted", "1262 1845"),
  ("The Weather", "480 2219"),
  ("Crumb’s Bakery", "480 2525"),
  ("Family Portraits", "1653 2423"),
  ("Found", "90 2457"),
]

test "a copy from before there was a Loudness opens as it was, and its stories follow the dial" {
  set_time_limit(120s)
  tab = open_tab("/")
  set_loudness(tab, 1, "9")
  replace_with_file(tab, copy_before_loudness)
  expect listed(tab).is_empty()
  check_places(tab, places_before_loudness)
}
