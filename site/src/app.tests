import test_tabs { css, open_tab }

test "the first visit shows a finished front page" with test_tabs {
  tab = open_tab("/")
  expect tab.count(css(".sheet")) == 1
  expect tab.texts(css(".nameplate text")) == ["The Hartley Herald"]
  expect tab.texts(css(".story-1 .as-headline")).join(" ") == "Margaret Retires at Last"
  expect tab.count(css(".piece")) == 8
  expect tab.has_text(css(".sheet"), "The Weather")
}
