import test_tabs { css, open_tab }
import ../testing/controls { turn_headlines }
import ../testing/reading { headline_size, printed }

with test_tabs

test "a story that's written appears word for word, and is there after a reload" {
  set_time_limit(120s)
  tab = open_tab("/")
  tab.click("Write a story")
  expect tab.is_focused("Headline") and tab.is_visible("Not printed until it has some words")
  tab.paste("Headline", "Dog Learns <b>Trick</b>")
  tab.type("Byline", "By Sam")
  tab.paste("Story", "Rex sat.\n\nThen,   to general surprise, he stayed.")
  tab.reload()
  expect printed(tab, 9, "headline") == "Dog Learns <b>Trick</b>"
  expect printed(tab, 9, "byline") == "By Sam"
  expect printed(tab, 9, "text") == "Rex sat. Then, to general surprise, he stayed."
  expect tab.has_text(css("#story-9"), "13 words")
}

test "asking twice for a story, and writing none, leaves one blank and prints nothing" {
  tab = open_tab("/")
  before = tab.texts(css(".sheet"))
  for _ in 0..2 {
    tab.click("Write a story")
    tab.click("All stories")
  }

  expect tab.count(css(".summary")) == 9 and tab.is_focused("Edit Untitled story")
  expect tab.texts(css(".sheet")) == before
}

test "a story that's made the lead gets the largest headline" {
  tab = open_tab("/")
  tab.click("Edit Cat Not Consulted")
  tab.type("Importance", "The lead story")
  tab.click("All stories")
  expect tab.texts(css(".summary strong"))[..2] == ["Cat Not Consulted", "Margaret Retires at Last"]
  expect headline_size(tab, 5) > headline_size(tab, 1) >= headline_size(tab, 2)
}

test "stories are ranked by dragging" {
  set_time_limit(120s)
  tab = open_tab("/")
  tab.drag(css(".ranking li:has(#story-2)"), css(".ranking li:has(#story-1)"))
  expect tab.texts(css(".summary strong"))[1] == "Margaret Retires at Last"
  expect headline_size(tab, 2) > headline_size(tab, 1)
}

test "a long story goes on to page 2, with every word once and in order" {
  set_time_limit(120s)
  tab = open_tab("/")

  // About four of these words go on a line, and the front page has 360 lines.
  body = List.filled_by(1500, i => "word{i}").join(" ")
  tab.click("Edit Margaret Retires at Last")
  tab.type("Story", "")
  tab.paste("Story", body)
  expect printed(tab, 1, "text") == body
  expect tab.texts(css(".page-1 .story-1 .as-notice")) == ["Continued on page 2 (A)"]
  expect tab.texts(css(".page-2 .story-1 .as-notice")) == ["(A) Continued from page 1"]
  expect tab.is_visible("Front page, ends on page 2") and tab.has_text(css(".folio"), "Page 2")
}

test "Undo brings back a deleted story, and takes back typing a field at a time" {
  set_time_limit(120s)
  tab = open_tab("/")
  tab.click("Edit Cat Not Consulted")
  tab.type("Headline", "Cat")
  tab.paste("Headline", " Furious")
  tab.click("Delete")
  expect tab.count(css(".story-5")) == 0
  tab.click("Undo")
  expect printed(tab, 5, "headline") == "Cat Furious"
  tab.click("Undo")
  expect printed(tab, 5, "headline") == "Cat Not Consulted"
}

test "a story that's deleted in another tab closes here" {
  set_time_limit(120s)
  (one, other) = (open_tab("/"), open_tab("/"))
  one.click("Edit Cat Not Consulted")
  other.click("Edit Cat Not Consulted")
  other.click("Delete")
  expect one.count(css(".summary")) == 7
}

test "the masthead shows what's typed" {
  set_time_limit(120s)
  tab = open_tab("/")
  tab.click("Masthead")
  tab.type("Name of the paper", "The Okafor Times")
  tab.type("Motto", "")
  tab.type("Place", "Leeds")
  tab.type("Date", "4 May")
  expect tab.texts(css(".nameplate text")) == ["The Okafor Times"]
  expect tab.texts(css(".dateline text")) == ["Vol. I, No. 1", "Leeds • 4 May", "Two Cents"]
  expect tab.count(css(".ear")) == 1
}

test "the list says which stories have been pushed to page 2, and those can't be pinned" {
  set_time_limit(120s)
  tab = open_tab("/")
  turn_headlines(tab, 11)
  expect tab.count(css(".page-2 .as-headline")) > 0
  for story in 1..=8 {
    is_in_front = tab.count(css(".page-1 .story-{story}")) > 0
    expect tab.has_text(
      css("#story-{story}"),
      if is_in_front { "· Front page" } else { "· Page 2" },
    )
    expect tab.is_disabled(css("li:has(#story-{story}) .pin")) == not is_in_front
  }
}
