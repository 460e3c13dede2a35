import test_tabs { BrowserTab, css, open_tab }
import ../press/edition { compose }
import ../press/paper { Dials, Pin }
import ../reading { places }

with test_tabs

fn choose(tab: BrowserTab, item: Str) {
  tab.click("Paper")
  tab.click(item)
}

pub fn open_file(tab: BrowserTab, contents: [u8]) {
  tab.add_file("paper.json", "application/json", contents)
  tab.type(css(".toolbar input"), "paper.json")
}

test "a blank paper says what to do, and Undo's keys bring the last one back" {
  set_time_limit(120s)
  tab = open_tab("/")
  tab.click("Edit Cat Not Consulted")
  choose(tab, "Start a blank paper")
  expect tab.count(css(".piece")) == 0 and tab.has_text(css(".desk"), "No news yet.")
  tab.press("ctrl+z")
  expect tab.count(css(".piece")) == 8
  tab.press("ctrl+shift+z")
  choose(tab, "Bring back the sample")
  expect tab.count(css(".summary")) == 8
}

test "a saved copy opens in another browser as the same page" {
  set_time_limit(120s)
  tab = open_tab("/")
  tab.type("Period", "3")
  tab.click("Pin Cat Not Consulted")
  tab.click("Reshuffle")
  choose(tab, "Save a copy as a file")

  other = open_tab("/", browser: "laptop")
  open_file(other, tab.downloads()[0].body)
  expect other.texts(css(".sheet")) == tab.texts(css(".sheet"))
  expect places(other, [1, 2, 3, 4, 5]) == places(tab, [1, 2, 3, 4, 5])
}

test "a copy carries its photos, and only those" {
  set_time_limit(120s)
  tab = open_tab("/")
  photo = "data:image/png;base64,AAAA"
  story = `{"id": 1, "picture": {"source": {"photo": "used"}}}`
  open_file(
    tab,
    `{"paper": {"stories": [STORY]}, "album": {"photos": {"used": "PHOTO", "spare": ""}}}`
      .replace("STORY", story)
      .replace("PHOTO", photo).bytes,
  )
  expect tab.attribute(css(".story-1 image"), "href") == photo
  choose(tab, "Save a copy as a file")
  saved = tab.downloads()[0].body
  expect saved.contains(photo) and not saved.contains("spare")
}

test "a file that isn't a sound paper is refused" {
  set_time_limit(120s)
  tab = open_tab("/")
  contents = each(
    "Dear all,",
    `{"paper": {"stories": [{"id": 1}, {"id": 1}]}, "album": {}}`,
    `{"paper": {"stories": [{"id": 9223372036854775807}]}, "album": {}}`,
    `{"paper": {"dials": {"columns": 0}}, "album": {}}`,
  )

  open_file(tab, contents.bytes)
  expect tab.is_visible("That isn’t a paper that was saved from this page.")
  expect tab.count(css(".piece")) == 8
}

test "a copy that was saved just after pinning opens as the same page" {
  set_time_limit(120s)
  tab = open_tab("/")
  tab.click("Edit Cat Not Consulted")
  tab.paste("Byline", "By Me")
  tab.click("All stories")
  tab.click("Pin Giant Cake Crosses Town Under Escort")
  choose(tab, "Save a copy as a file")

  (other, all) = (open_tab("/", browser: "laptop"), [1, 2, 3, 4, 5, 6, 7, 8])
  open_file(other, tab.downloads()[0].body)
  expect places(other, all) == places(tab, all)
}

test "a copy opens with a story whose pin gave way still held where it was" {
  set_time_limit(120s)
  tab = open_tab("/")
  tab.click("Pin Husband Braces for Weekday Supervision")
  tab.click("Pin Giant Cake Crosses Town Under Escort")
  tab.type("Headlines", "6")
  tab.click("Pin Husband Braces for Weekday Supervision")
  tab.click("Reshuffle")
  choose(tab, "Save a copy as a file")

  other = open_tab("/", browser: "laptop")
  open_file(other, tab.downloads()[0].body)
  expect places(other, [1, 2, 3, 4, 5]) == places(tab, [1, 2, 3, 4, 5])
}

// A pin may be waiting to come into force, or be out and still in force. The file is opened over a
// paper that may have the same stories and pins, or others.
test "a paper opens exactly as it was saved, whatever was there before" {
  set_time_limit(120s)
  pin = compose(sample.retirement()).pin_for(3) else panic("the cake isn't in front")
  states: List<List<Pin>> = [[], [pin]]
  (tab, there) = (open_tab("/"), Paper { ..sample.retirement(), pins_in_force: each(states) })
  for pins in states {
    for pins_in_force in states {
      for (count, columns) in [(8, 5), (7, 5), (8, 4)] {
        stories = there.stories[..count]
        paper = Paper {
          ..there,
          stories,
          dials: Dials { columns },
          pins,
          pins_in_force,
          shuffle: 1,
        }

        tab.store(:local, "paper", json.encode(there))
        open_file(tab, json.encode(PaperFile { paper, album: Album {} }).bytes)
        expect tab.stored(:local, "paper") == json.encode(paper)
      }
    }
  }
}
