// Helpers that read the drawn paper back, for the page tests.
import json
import test_tabs { BrowserTab, css, open_tab }
import unicode
import ./press/paper { Paper }
import ./sample

pub fn open_paper(paper: Paper) -> BrowserTab {
  tab = open_tab("/")
  tab.store(:local, "paper", json.encode(paper))
  tab
}

pub fn greeting_words(tab: BrowserTab, id: Int) -> Text {
  tab.texts(css(".greeting-{id} text")).join(" ")
}

pub fn printed(tab: BrowserTab, story: Int, role: Str) -> Text {
  tab.texts(css(".story-{story} .as-{role}")).join(" ")
}

pub fn headline_size(tab: BrowserTab, story: Int) -> Int {
  size = tab.attribute(css(".story-{story} .as-headline:first-of-type"), "font-size")
  size?.to_int() else panic("story {story} has no headline")
}

// Where a story's first block is.
pub fn place_of(tab: BrowserTab, story: Int) -> Text {
  tab.attribute(css(".story-{story}:has(.as-headline)"), "transform")
    else panic("story {story} has no place")
}

pub fn places(tab: BrowserTab, stories: [Int]) -> List<Text> {
  stories.map(story => place_of(tab, story))
}

// Every word of the sample is drawn once, and in order.
pub fn check_sample_words(tab: BrowserTab) {
  for story in sample.retirement().stories {
    typed = "{story.headline} {story.subheading} {story.caption()} {story.byline} {story.body}"
    drawn = tab.texts(css(".story-{story.id} text:not(.as-notice)")).join(" ")
    expect unicode.words(drawn) == unicode.words(typed)
  }
}
