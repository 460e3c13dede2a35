// Tests a story's Loudness, from its form to the list and the page.
import test_tabs { BrowserTab, css, open_tab }
import ../press/paper { Era }
import ../testing/controls { set_loudness, turn_columns, turn_headlines, turn_period }
import ../testing/reading {
  check_sample_words, headline_size, layout, listed, place_of, sample_ids,
}

with test_tabs

const follows = "Follows the dial"

fn words_in(tab: BrowserTab, selector: Str) -> Text { tab.texts(css(selector)).join(" ") }

test "the lead shouts alone, and the page is as it began once it follows the dial again" {
  set_time_limit(120s)
  tab = open_tab("/")
  before = (layout(tab), tab.texts(css(".sheet")))
  expect headline_size(tab, 1) == 141 and listed(tab).is_empty()

  set_loudness(tab, 1, "9")
  expect headline_size(tab, 1) == 260 and listed(tab) == [(1, "Loudness 9")]
  expect words_in(tab, ".is-loud-lead .as-headline.poster") == "Margaret Retires at Last"
  expect words_in(tab, ".as-headline.capitals") == "Margaret Retires at Last"
  expect words_in(tab, ".flash text") == "Souvenir Edition"

  set_loudness(tab, 1, follows)
  expect (layout(tab), tab.texts(css(".sheet"))) == before and listed(tab).is_empty()
  expect tab.count(css(".is-loud-lead, .as-headline.poster")) == 0
}

test "a quiet story on a loud page changes no other headline, and Undo takes it back" {
  set_time_limit(120s)
  tab = open_tab("/")
  turn_headlines(tab, 11)
  set_loudness(tab, 8, "1")
  expect sample_ids.map(story => headline_size(tab, story)) == [316, 133, 94, 94, 75, 75, 64, 42]
  check_sample_words(tab)
  tab.click("Undo")
  expect headline_size(tab, 8) == 64 and listed(tab).is_empty()
}

test "when every story has a number, the dial only sets the masthead" {
  set_time_limit(120s)
  (tab, plain) = (open_tab("/"), open_tab("/", browser: "laptop"))
  turn_headlines(plain, 9)
  turn_headlines(tab, 3)
  for story in sample_ids { set_loudness(tab, story, "9") }
  expect layout(tab) == layout(plain) and words_in(tab, ".flash text") == "Morning Edition"

  turn_headlines(tab, 11)
  expect layout(tab) == layout(plain) and words_in(tab, ".flash text") == "EXTRA! EXTRA!"
  expect listed(tab) == sample_ids.map(story => (story, Text("Loudness 9")))
}

test "a number stays with its story through rewriting, dragging, turning and pasting" {
  set_time_limit(120s)
  tab = open_tab("/")
  tab.resize(1280, 1200)
  before = (layout(tab), tab.texts(css(".sheet")))
  set_loudness(tab, 5, "6")
  expect (layout(tab), tab.texts(css(".sheet"))) == before

  tab.click("Edit Cat Not Consulted")
  tab.type("Story", "No comment.")
  tab.click("All stories")
  tab.drag(css(".ranking li:has(#story-5)"), css(".ranking li:has(#story-8)"))
  expect tab.texts(css(".summary strong")).last() == "Cat Not Consulted"
  for era in [Era.postwar, :tabloid] { turn_period(tab, era) }
  expect listed(tab) == [(5, "Loudness 6")]
  for stop in [3, 4] { turn_headlines(tab, stop) }
  expect listed(tab) == [(5, "Loudness 6")]
  for columns in [4, 5] { turn_columns(tab, columns) }
  expect listed(tab) == [(5, "Loudness 6")]

  tab.click("Paste in news")
  tab.paste("Your stories", "Rain Stops")
  tab.click("Set 1 story")
  expect tab.count(css(".summary")) == 9 and listed(tab) == [(5, "Loudness 6")]
}

test "a pin leaves a loud lead its place in front, and goes back with the number" {
  set_time_limit(120s)
  tab = open_tab("/")
  pinned = place_of(tab, 5)
  tab.click("Pin Cat Not Consulted")
  set_loudness(tab, 1, "11")
  expect words_in(tab, ".page-1 .story-1 .as-headline") == "Margaret Retires at Last"
  check_sample_words(tab)
  if each(false, true) { tab.click("Reshuffle") }
  set_loudness(tab, 1, follows)
  expect place_of(tab, 5) == pinned
}

test "the keyboard reaches Loudness, and one visit to it is one change to undo" {
  set_time_limit(120s)
  tab = open_tab("/")
  tab.click("Edit Margaret Retires at Last")
  tab.press_in("Importance", "tab")
  expect tab.is_focused("Loudness") and tab.value("Loudness") == ""
  for _ in 0..9 { tab.press("down") }
  expect tab.value("Loudness") == "9" and headline_size(tab, 1) == 260

  tab.click("Undo")
  expect tab.value("Loudness") == "" and tab.is_disabled("Undo")
  tab.click("Redo")
  expect tab.value("Loudness") == "9"
}

test "a new story follows the dial, and a blank one that was given a number keeps it" {
  set_time_limit(120s)
  tab = open_tab("/")
  tab.click("Write a story")
  tab.type("Loudness", "2")
  tab.click("All stories")
  tab.click("Write a story")
  expect tab.value("Loudness") == ""
  tab.click("All stories")
  expect tab.count(css(".summary")) == 10 and listed(tab) == [(9, "Loudness 2")]
}

test "rewriting a story in one tab keeps the number that another tab gave it" {
  set_time_limit(120s)
  (one, other) = (open_tab("/"), open_tab("/"))
  one.click("Edit Cat Not Consulted")
  set_loudness(other, 5, "2")
  one.type("Byline", "By Me")
  expect one.value("Loudness") == "2" and listed(other) == [(5, "Loudness 2")]
}
