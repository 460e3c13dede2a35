// A paper that fits the browser by itself is all there after a reload, whatever came before it.
import json
import test_tabs { BrowserTab, css, open_tab }
import unicode
import ../press/paper { Greeting, Paper, Snapshot, Story }
import ../sheet/album { Album }
import ./copies { choose, replace_with_file }

with test_tabs

// Chromium stores this many characters for a site.
const room = 5_242_880

// A file of two stories, and of greetings whose photos take `bytes` between them.
fn file_of(name: Str, body: Str, count: Size, bytes: Int) -> Text {
  keys = List.filled_by(count, i => "{name}-{i}")
  paper = Paper {
    stories: [Story { id: 1, headline: name, body }, Story { id: 2, headline: "More" }],
    greetings: List.filled_by(count, id => Greeting {
      id,
      picture: :snapshot(Snapshot { photo: keys[id], shape: 66 }),
    }),
  }

  photos = Map.of(keys, key => (key, "data:image/png;base64,{"AAAA".repeat(bytes / count / 4)}"))
  "\{\"paper\":{json.encode(paper)},\"album\":{json.encode(Album { photos })}}"
}

fn photos_shown(tab: BrowserTab) -> Int { tab.count(css(".greeting image[href^='data:']")) }

fn has_warning(tab: BrowserTab) -> Bool {
  screen = tab.screen()
  screen.contains("no room") or screen.contains("couldn't be saved")
}

fn long_text() -> Text { "Word after word, on it goes, and on. ".repeat(2000) }

// It has 25 photos, and leaves less room than the 16,000 words of `long_text` take.
fn open_full_paper() -> BrowserTab {
  tab = open_tab("/")
  replace_with_file(tab, file_of("Full", "Hello.", 25, room - 50_000).bytes)
  expect photos_shown(tab) == 25 and not has_warning(tab)
  tab
}

test "a full paper comes back over a long one, by Undo or from its copy" {
  set_time_limit(300s)
  tab = open_full_paper()
  choose(tab, "Save a copy as a file")
  replace_with_file(tab, file_of("Long", long_text(), 1, 100).bytes)
  expect photos_shown(tab) == 1
  if each(true, false) {
    tab.click("Undo")
  } else {
    replace_with_file(tab, tab.downloads()[0].body)
  }

  expect photos_shown(tab) == 25 and not has_warning(tab)
  tab.reload()
  expect photos_shown(tab) == 25
}

test "a full paper's photos make way for a blank paper's words, and come back with Undo" {
  set_time_limit(300s)
  tab = open_full_paper()
  choose(tab, "Start a blank paper")
  tab.click("Replace")
  tab.click("Paste in news")
  tab.paste("Your stories", long_text())
  tab.click("Set 1 story")
  expect not has_warning(tab)
  if each(true, false) {
    tab.reload()
    expect unicode.words(tab.texts(css(".as-text")).join(" ")) == unicode.words(long_text())
  } else {
    for _ in 0..2 { tab.click("Undo") }
    expect photos_shown(tab) == 25 and not has_warning(tab)
    tab.reload()
    expect photos_shown(tab) == 25
  }
}
