import test_tabs { BrowserTab, css, open_tab }

with test_tabs

fn paste_headline(tab: BrowserTab, text: Str) {
  tab.type("Headline", "")
  tab.paste("Headline", text)
}

fn says_it_is_full(tab: BrowserTab) -> Bool { tab.has_text(css(".editor"), "only room for 140") }

test "a long headline with an emoji isn't cut short without a word" {
  set_time_limit(120s)
  tab = open_tab("/")
  tab.click("Edit Cat Not Consulted")
  paste_headline(tab, "🎉 " + "word ".repeat(40))
  expect says_it_is_full(tab)
}

// The limit may fall in the middle of a character.
test "a heading is kept whole, or else the field says that it's full" {
  set_time_limit(120s)
  letter = each("a", "é", "家", "🎉", "👨\u{200d}👩\u{200d}👧", "e\u{301}")
  tab = open_tab("/")
  tab.click("Edit Cat Not Consulted")
  for (start, count) in [("", 10), ("", 141), ("x", 141), ("xx", 141), ("xxx", 141)] {
    text = start + letter.repeat(count)
    paste_headline(tab, text)
    expect (tab.value("Headline") == text) == (count == 10)
    expect says_it_is_full(tab) == (count > 10)
  }
}
