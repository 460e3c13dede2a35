import test_tabs { BrowserTab, css, open_tab }
import ../press/paper { Paper }
import ../sample
import ../testing/controls {
  give_photo, open_paper, turn_columns, turn_headlines, wish, write_greeting,
}
import ../testing/papers { longest_wish, short_paper, tables }
import ../testing/reading { greeting_words, photo_count, places, sample_ids }

with test_tabs

fn from_table(number: Int) -> Text { "From Table {number} {wish} Love from us all" }

fn page(tab: BrowserTab) -> (List<Text>, List<Text>) {
  (tab.texts(css(".sheet")), places(tab, sample_ids))
}

test "greetings are written, changed from the page, and removed" {
  set_time_limit(120s)
  tab = open_tab("/")
  began = page(tab)
  for number in 1..=3 {
    write_greeting(tab, "From Table {number}")
    tab.click("All greetings")
  }

  expect tab.count(css(".sheet")) == 1 and tab.count(css(".greeting")) == 3
  expect tab.texts(css(".summary small")) == ["Front page", "Front page", "Front page"]
  for number in 1..=3 { expect greeting_words(tab, number) == from_table(number) }
  expect tab.count(css(".as-text:not([font-size='29']), .as-message:not([font-size='29'])")) == 0

  tab.click("Masthead")
  tab.click(css("[data-greeting='2'] .opener"))
  tab.type("Message", wish.replace("tea", "cake"))
  expect greeting_words(tab, 2) == from_table(2).replace("tea", "cake")
  tab.click("All greetings")

  before = page(tab)
  tab.click("Write a greeting")
  tab.click("Emblem: cake")
  expect page(tab) == before and tab.is_visible("Not printed until it has some words or a photo")
  tab.click("Delete")
  for number in 1..=3 {
    tab.click("Edit From Table {number}")
    tab.click("Delete")
  }

  expect page(tab) == began and tab.has_text(css(".desk"), "No greetings yet.")
}

test "greetings outlast the stories, whether those are pasted over or removed" {
  set_time_limit(120s)
  tab = open_paper(Paper { ..short_paper(), greetings: tables(12) })
  turn_columns(tab, 3)
  tab.click("Paste in news")
  tab.paste("Your stories", "Twins Arrive\nBoth are well.")
  tab.click("Replace the stories that are there now")
  tab.click("Set 1 story")
  expect tab.count(css(".piece")) == 1 and tab.count(css(".page-1 .greeting")) == 12

  tab.click("Edit Twins Arrive")
  tab.click("Delete")
  expect tab.count(css(".piece")) == 0 and tab.count(css(".page-1 .masthead")) == 1
  expect tab.count(css(".page-1 .greeting")) == 12
  for number in 1..=12 { expect greeting_words(tab, number) == from_table(number) }
}

test "the list has the page of each of sixty greetings" {
  set_time_limit(120s)
  var paper = Paper { ..sample.retirement(), greetings: tables(60) }
  paper.greetings[0].message = longest_wish
  tab = open_paper(paper)
  tab.click("Greetings")
  for (loudness, pages) in [(6, 2), (11, 3)] {
    turn_headlines(tab, loudness)
    expect tab.count(css(".sheet")) == pages and tab.count(css(".greeting")) == 60
    for i, said in tab.texts(css(".summary small")) {
      number = if said == "Front page" { "1" } else { said.replace("Page ", "") }
      expect tab.count(css(".page-{number} .greeting-{i + 1}")) == 1
    }
  }
}

test "greetings are put in order by dragging, and the first gets the first place" {
  set_time_limit(120s)
  tab = open_paper(Paper { greetings: tables(3) })
  tab.click("Greetings")
  first_place = tab.attribute(css(".greeting-1"), "transform")
  tab.drag(css(".ranking li:has(#greeting-2)"), css(".ranking li:has(#greeting-1)"))
  expect tab.texts(css(".summary strong")) == ["From Table 2", "From Table 1", "From Table 3"]
  expect tab.attribute(css(".greeting-2"), "transform") == first_place
}

test "a greeting's photo takes its emblem's place, and outlasts a story's photo and a reload" {
  set_time_limit(120s)
  tab = open_tab("/")
  write_greeting(tab, "Hello")
  tab.click("Emblem: dog")
  expect tab.count(css(".greeting .emblem")) == 1
  give_photo(tab)
  expect tab.count(css(".greeting .emblem")) == 0
  tab.click("Stories")
  tab.click("Edit Cat Not Consulted")
  give_photo(tab)
  tab.reload()
  expect photo_count(tab) == 2
}

test "each of a greeting's fields says when it's full, and is one step to undo" {
  set_time_limit(120s)
  (tab, (field, limit)) = (open_tab("/"), each(("Title", 40), ("Message", 280), ("Signature", 40)))
  tab.click("Greetings")
  tab.click("Write a greeting")
  tab.type(field, "Hi ")
  expect not tab.has_text(css(".editor"), "only room")
  tab.paste(field, "x".repeat(300))
  expect tab.value(field).size == limit and tab.has_text(css(".editor"), "only room for {limit} ")
  tab.click("Undo")
  expect tab.value(field) == ""
}

test "asking twice for a greeting leaves one blank, and it closes if another tab deletes it" {
  set_time_limit(120s)
  (one, other) = (open_tab("/"), open_tab("/"))
  for tab in [one, other] {
    tab.click("Greetings")
    tab.click("Write a greeting")
  }

  other.click("Delete")
  expect one.has_text(css(".desk"), "No greetings yet.")
}

test "the list calls a greeting by the first part that it has, and an emblem alone isn't printed" {
  set_time_limit(120s)
  tab = open_tab("/")
  tab.click("Greetings")
  for number in 1..=5 {
    tab.click("Write a greeting")
    if number == 1 { tab.paste("Title", "Well Done") }
    if number is 2 | 3 { tab.paste("Message", "Enjoy the tea!") }
    if number is 1 | 2 { tab.paste("Signature", "Love, Jo") }
    if number == 4 { give_photo(tab) }
    if number == 5 { tab.click("Emblem: cake") }
    tab.click("All greetings")
  }

  expect tab.texts(css(".summary strong"))
    == ["Well Done", "Love, Jo", "Enjoy the tea!", "A photo", "Untitled greeting"]
  expect [1, 2, 3, 4, 5].map(id => tab.count(css(".greeting-{id}"))) == [1, 1, 1, 1, 0]
}
