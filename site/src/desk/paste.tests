import test_tabs { css, open_tab }
import ../testing/reading { headline_size, printed, times_printed }

with test_tabs

const news = "Twins Arrive\nBoth are well.\n\nDog Wins\nBy Sam\nHe ran."

test "pasted news replaces the sample and its pins, and more is added to it" {
  tab = open_tab("/")
  tab.click("Pin Margaret Retires at Last")
  tab.click("Paste in news")
  expect tab.is_disabled("Set 0 stories")
  tab.paste("Your stories", news)
  expect tab.texts(css(".found li")) == ["Twins Arrive 5 words", "Dog Wins 6 words"]
  tab.click("Set 2 stories")
  expect printed(tab, 1, "text") == "Both are well." and printed(tab, 2, "byline") == "By Sam"
  expect tab.attribute("Pin Twins Arrive", "aria-pressed") == "false"

  tab.click("Paste in news")
  tab.paste("Your stories", "Rain Stops")
  tab.click("Set 1 story")
  expect tab.texts(css(".summary strong")) == ["Twins Arrive", "Dog Wins", "Rain Stops"]
}

test "closing the dialog changes nothing, and keeps what was pasted" {
  tab = open_tab("/")
  tab.click("Paste in news")
  tab.paste("Your stories", news)
  tab.press("escape")
  expect tab.count(css(".summary")) == 8
  tab.click("Paste in news")
  expect tab.value("Your stories") == news
}

test "a little pasted news brings advice about the name and the spare room" {
  tab = open_tab("/")
  expect tab.count(css(".advice")) == 0
  tab.click("Paste in news")
  tab.paste("Your stories", news)
  tab.click("Set 2 stories")
  expect tab.has_text(css(".toasts"), "a name of its own")
    and tab.has_text(css(".advice"), "room to spare")
  expect tab.has_text(css(".sheet"), "Signed by Those Present")
}

test "a story that was undone while open doesn't open a pasted one in its place" {
  tab = open_tab("/")
  tab.click("Write a story")
  tab.click("Undo")
  tab.click("Paste in news")
  tab.click("Replace the stories that are there now")
  tab.paste("Your stories", news)
  tab.click("Set 2 stories")
  expect tab.count(css(".summary")) == 10
}

test "the README's example comes out as it's shown there" {
  tab = open_tab("/")
  tab.click("Paste in news")
  tab.paste(
    "Your stories",
    """
      Grandpa Turns Ninety
      By Aunt June
      He blew out every candle at the second attempt.

      We love you, Grandpa!

      Twins Arrive Early
      Both are well, and already disagree.

      Dog Learns Trick
      Rex sat. Then, to general surprise, he stayed.
      """,
  )
  tab.click("Set 3 stories")
  expect tab.count(css(".sheet")) == 1 and tab.count(css(".piece")) == 3
  for i, story in [
    "Grandpa Turns Ninety|By Aunt June|He blew out every candle at the second attempt. We love you, Grandpa!",
    "Twins Arrive Early||Both are well, and already disagree.",
    "Dog Learns Trick||Rex sat. Then, to general surprise, he stayed.",
  ] {
    expect ["headline", "byline", "text"].map(role => printed(tab, i + 1, role)).join("|") == story
  }

  expect headline_size(tab, 1) > headline_size(tab, 2)
  for words in ["The Weather", "Own a Wireless!", "Signed by Those Present"] {
    expect times_printed(tab, words) == 1
  }
}
