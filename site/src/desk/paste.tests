import test_tabs { css, open_tab }
import ../reading { printed }

with test_tabs

const news = "Twins Arrive\nBoth are well.\n\nDog Wins\nBy Sam\nHe ran."

test "pasted news replaces the sample and its pins, and more is added to it" {
  tab = open_tab("/")
  tab.click("Pin Margaret Retires at Last")
  tab.click("Paste in news")
  expect tab.is_disabled("Set 0 stories")
  tab.paste("Your stories", news)
  expect tab.texts(css(".found li")) == ["Twins Arrive 5 words", "Dog Wins 6 words"]
  tab.click("Set 2 stories")
  expect printed(tab, 1, "text") == "Both are well." and printed(tab, 2, "byline") == "By Sam"
  expect tab.attribute("Pin Twins Arrive", "aria-pressed") == "false"

  tab.click("Paste in news")
  tab.paste("Your stories", "Rain Stops")
  tab.click("Set 1 story")
  expect tab.texts(css(".summary strong")) == ["Twins Arrive", "Dog Wins", "Rain Stops"]
}

test "closing the dialog changes nothing, and keeps what was pasted" {
  tab = open_tab("/")
  tab.click("Paste in news")
  tab.paste("Your stories", news)
  tab.press("escape")
  expect tab.count(css(".summary")) == 8
  tab.click("Paste in news")
  expect tab.value("Your stories") == news
}
