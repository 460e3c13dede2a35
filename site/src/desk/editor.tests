import test_tabs { BrowserTab, css, open_tab }

with test_tabs

fn paste_headline(tab: BrowserTab, text: Str) {
  tab.type("Headline", "")
  tab.paste("Headline", text)
}

fn says_it_is_full(tab: BrowserTab) -> Bool { tab.has_text(css(".editor"), "only room for 140") }

test "a long headline with an emoji isn't cut short without a word" {
  set_time_limit(120s)
  tab = open_tab("/")
  tab.click("Edit Cat Not Consulted")
  paste_headline(tab, "🎉 " + "word ".repeat(40))
  expect says_it_is_full(tab)
}
