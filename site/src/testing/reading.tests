// Reads the drawn paper and the lists back, for the page tests.
import test_tabs { BrowserTab, css }
import unicode
import ../sample

pub const sample_ids = [1, 2, 3, 4, 5, 6, 7, 8]

pub fn greeting_words(tab: BrowserTab, id: Int) -> Text {
  tab.texts(css(".greeting-{id} text")).join(" ")
}

pub fn printed(tab: BrowserTab, story: Int, role: Str) -> Text {
  tab.texts(css(".story-{story} .as-{role}")).join(" ")
}

pub fn headline_size(tab: BrowserTab, story: Int) -> Int {
  size = tab.attribute(css(".story-{story} .as-headline:first-of-type"), "font-size")
  size?.to_int() else panic("story {story} has no headline")
}

// Where a story's first block is.
pub fn place_of(tab: BrowserTab, story: Int) -> Text {
  tab.attribute(css(".story-{story}:has(.as-headline)"), "transform")
    else panic("story {story} has no place")
}

pub fn places(tab: BrowserTab, stories: [Int]) -> List<Text> {
  stories.map(story => place_of(tab, story))
}

// Every word of the sample is drawn once, and in order.
pub fn check_sample_words(tab: BrowserTab) {
  for story in sample.retirement().stories {
    typed = "{story.headline} {story.subheading} {story.caption()} {story.byline} {story.body}"
    drawn = tab.texts(css(".story-{story.id} text:not(.as-notice)")).join(" ")
    expect unicode.words(drawn) == unicode.words(typed)
  }
}

// Where the sample's stories are, the sizes of their headlines, and how their lines are broken.
pub fn layout(tab: BrowserTab) -> (List<Text>, List<Int>, List<Text>) {
  (
    places(tab, sample_ids),
    sample_ids.map(story => headline_size(tab, story)),
    tab.texts(css(".piece text")),
  )
}

// What the list says of loudness, and of which stories.
pub fn listed(tab: BrowserTab) -> List<(Int, Text)> {
  var found = List<(Int, Text)>()
  for story in 1..=tab.count(css(".summary")) {
    for text in tab.texts(css("#story-{story} small")) {
      if text.contains("Loudness") { found.push((story, text)) }
    }
  }

  found
}

pub fn times_printed(tab: BrowserTab, words: Str) -> Int {
  tab.texts(css(".sheet text")).join(" ").split_text(words).list().size - 1
}

pub fn photo_count(tab: BrowserTab) -> Int { tab.count(css("image[href^='data:image/jpeg']")) }
