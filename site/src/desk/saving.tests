// A paper that fits the browser by itself is all there after a reload, whatever came before it.
import json
import random
import test_tabs { BrowserTab, css, open_tab, wait }
import unicode
import ../press/paper { Greeting, Paper, Snapshot, Story }
import ../sheet/album { Album }
import ../testing/controls { choose_from_menu, replace_with_file }

with test_tabs

// Chromium stores this many characters for a site.
const room = 5_242_880

// A file of two stories, and of greetings whose photos take `bytes` between them.
fn file_of(name: Str, body: Str, count: Size, bytes: Int) -> Text {
  keys = List.filled_by(count, i => "{name}-{i}")
  paper = Paper {
    stories: [Story { id: 1, headline: name, body }, Story { id: 2, headline: "More" }],
    greetings: List.filled_by(count, id => Greeting {
      id,
      picture: :snapshot(Snapshot { photo: keys[id], shape: 66 }),
    }),
  }

  photos = Map.of(keys, key => (key, "data:image/png;base64,{"AAAA".repeat(bytes / count / 4)}"))
  "\{\"paper\":{json.encode(paper)},\"album\":{json.encode(Album { photos })}}"
}

fn photos_shown(tab: BrowserTab) -> Int { tab.count(css(".greeting image[href^='data:']")) }

fn has_warning(tab: BrowserTab) -> Bool {
  screen = tab.screen()
  screen.contains("no room") or screen.contains("couldn't be saved")
}

fn long_text() -> Text { "Word after word, on it goes, and on. ".repeat(2000) }

// It has 25 photos, and leaves less room than the 16,000 words of `long_text` take.
fn open_full_paper() -> BrowserTab {
  tab = open_tab("/")
  replace_with_file(tab, file_of("Full", "Hello.", 25, room - 50_000).bytes)
  expect photos_shown(tab) == 25 and not has_warning(tab)
  tab
}

test "a full paper comes back over a long one, by Undo or from its copy" {
  set_time_limit(300s)
  tab = open_full_paper()
  choose_from_menu(tab, "Save a copy as a file")
  replace_with_file(tab, file_of("Long", long_text(), 1, 100).bytes)
  expect photos_shown(tab) == 1
  if each(true, false) {
    tab.click("Undo")
  } else {
    replace_with_file(tab, tab.downloads()[0].body)
  }

  expect photos_shown(tab) == 25 and not has_warning(tab)
  tab.reload()
  expect photos_shown(tab) == 25
}

test "a full paper's photos make way for a blank paper's words, and come back with Undo" {
  set_time_limit(300s)
  tab = open_full_paper()
  choose_from_menu(tab, "Start a blank paper")
  tab.click("Replace")
  tab.click("Paste in news")
  tab.paste("Your stories", long_text())
  tab.click("Set 1 story")
  expect not has_warning(tab)
  if each(true, false) {
    tab.reload()
    expect unicode.words(tab.texts(css(".as-text")).join(" ")) == unicode.words(long_text())
  } else {
    for _ in 0..2 { tab.click("Undo") }
    expect photos_shown(tab) == 25 and not has_warning(tab)
    tab.reload()
    expect photos_shown(tab) == 25
  }
}

// One version of the paper. Its lead's text is padded with spaces, which are quick to lay out.
data Version { name: Text, photos: Size = 0, bytes_each: Int = 0, is_long: Bool = false }

fn Version.body(self) -> Text {
  if @is_long { "Long{" ".repeat(80_000)}text" } else { "Short text" }
}

fn Version.fits(self) -> Bool { @photos * @bytes_each + @body().size < room }

fn check_shown(tab: BrowserTab, version: Version) {
  expect tab.texts(css(".story-1 text")).join(" ")
    == "{version.name} {if version.is_long { "Long" } else { "Short" }} text"
  expect photos_shown(tab) == version.photos
}

// A new tab has only what's stored, as after a reload.
fn check_stored(version: Version) {
  other = open_tab("/")
  check_shown(other, version)
  other.close()
}

type Step = open(Version) | rewrite | remove_photo | undo | redo | reload

// Most papers are either nearly all photos or nearly all text, since those are the ones that clash.
fn drawn_steps(seed: Int) -> List<Step> {
  var rng = random.new(seed)
  var steps: List<Step> = [:open(Version { name: "First" })]
  for i in 0..20 {
    (name, photos, is_long) = ("P{i}", 1 + rng.below(3), rng.below(4) == 0)
    steps.push(match rng.below(16) {
      0..=2 => :open(Version { name, photos, bytes_each: (room - 50_000) / photos, is_long })
      3..=5 => :open(Version { name, photos: photos - 1, bytes_each: 100, is_long: not is_long })
      6 => :open(Version { name, photos, bytes_each: room / photos + 4, is_long })
      7..=8 => :rewrite
      9 => :remove_photo
      10..=13 => :undo
      14 => :redo
      else => :reload
    })
  }

  steps
}

// Returns the new version, if the step makes one.
fn make_change(tab: BrowserTab, step: Step, now: Version) -> Version? {
  match step {
    :open(it) => {
      replace_with_file(
        tab,
        file_of(it.name, it.body(), it.photos, it.photos * it.bytes_each).bytes,
      )
      if it.fits() { it } else { none }
    }
    :rewrite => {
      next = Version { ..now, is_long: not now.is_long }
      tab.click(css("#story-1"))
      tab.press_in("Story", "ctrl+a")
      tab.paste("Story", next.body())
      tab.click("All stories")
      next
    }
    :remove_photo if now.photos > 0 => {
      tab.click("Greetings")
      tab.click(css("#greeting-{now.photos - 1}"))
      tab.click("Delete")
      tab.click("Stories")
      Version { ..now, photos: now.photos - 1 }
    }
    else => none
  }
}

fn take_steps(steps: [Step]) {
  tab = open_tab("/")
  var versions: List<Version> = [Version { name: "Sample" }], at = 0
  for step in steps {
    // This clears away the notices of the last step.
    wait(1m)
    if make_change(tab, step, versions[at]) is some(next) {
      (versions, at) = (versions[..at + 1] + [next], at + 1)
    } else if step is :undo and at > 1 {
      tab.click("Undo")
      at -= 1
    } else if step is :redo and at + 1 < versions.size {
      tab.click("Redo")
      at += 1
    } else if step is :reload and versions[at].fits() {
      tab.reload()
      (versions, at) = ([versions[0], versions[at]], 1)
    } else if step is not :open(_) {
      continue
    }

    check_shown(tab, versions[at])
    if versions[at].fits() { check_stored(versions[at]) }
    is_refused = step is :open(it) and not it.fits()
    expect has_warning(tab) == (is_refused or not versions[at].fits())
  }
}

test "whatever is opened, written or undone, a paper is stored whole if it fits, or else says so" {
  set_time_limit(300s)
  take_steps(drawn_steps(each(0..3)))
}

test "a paper that doesn't fit leaves the last that did in the store, even if another is refused" {
  set_time_limit(300s)
  (tab, full) = (open_tab("/"), Version { name: "Full", photos: 2, bytes_each: room / 2 - 25_000 })
  _ = make_change(tab, :open(full), full)
  long = make_change(tab, :rewrite, full) else panic("nothing was written")
  _ = make_change(tab, :open(Version { name: "Heavy", photos: 1, bytes_each: room }), long)
  check_shown(tab, long)
  check_stored(full)
  expect tab.screen().contains("couldn't be saved")
}
