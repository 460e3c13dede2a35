// A paper that fits the browser by itself is all there after a reload, whatever came before it.
import json
import random
import test_tabs { BrowserTab, css, open_tab, wait }
import unicode
import ../press/paper { Greeting, Paper, Picture, Snapshot, Story }
import ../sample
import ../testing/controls { choose_from_menu, replace_with_file, turn_period }
import ../testing/reading { printed }
import ./album { Album }

with test_tabs

// Chromium stores this many characters for a site.
const room = 5_242_880

// Photos that take this much leave no room for a long text.
const nearly_full = room - 50_000

type Holder = story | greeting

// A model of one version of the paper. `headline` and `body` are its lead's. Each of `photos` is
// the id of a story or a greeting, which has a photo that no other has.
data Version {
  headline: Text,
  body: Text = "Short text",
  photos: List<Int> = [],
  holder: Holder = :story,
  bytes_each: Int = 0,
}

// The same, with `count` photos that take `bytes` between them. Their ids begin at `first`.
fn Version.with_photos(self, first: Int, count: Size, bytes: Int = 0) -> Version {
  Version {
    ..self,
    photos: List.filled_by(count, i => first + i),
    bytes_each: bytes / max(count, 1),
  }
}

fn Version.fits(self) -> Bool { @photos.size * @bytes_each + @body.size < room }

fn start_of_photo(id: Int) -> Text { "data:image/png;base64,{id.zero_pad(4)}" }

fn open(tab: BrowserTab, version: Version) {
  var album = Album {}
  var paper = Paper { stories: [Story { id: 1, headline: version.headline, body: version.body }] }
  for id in version.photos {
    album.photos["{id}"] = start_of_photo(id) + "AAAA".repeat(version.bytes_each / 4)
    match version.holder {
      :story => paper.stories.push(Story { id, picture: Picture { source: :photo("{id}") } })
      :greeting => paper.greetings.push(Greeting {
        id,
        picture: :snapshot(Snapshot { photo: "{id}", shape: 66 }),
      })
    }
  }

  replace_with_file(tab, "\{\"paper\":{json.encode(paper)},\"album\":{json.encode(album)}}".bytes)
}

// Each photo is in its own frame, and there are no others.
fn shows_photos(tab: BrowserTab, version: Version) -> Bool {
  tab.count(css("image[href^='data:']")) == version.photos.size and version.photos.all(id => {
    tab.count(css(".{version.holder.name}-{id} image[href^='{start_of_photo(id)}']")) == 1
  })
}

fn check_shown(tab: BrowserTab, version: Version) {
  expect printed(tab, 1, "headline") == version.headline
  expect unicode.words(printed(tab, 1, "text")) == unicode.words(version.body)
  expect shows_photos(tab, version)
}

// A new tab has only what's stored, as after a reload.
fn check_stored(version: Version) {
  other = open_tab("/")
  check_shown(other, version)
  other.close()
}

fn has_warning(tab: BrowserTab) -> Bool {
  screen = tab.screen()
  screen.contains("no room") or screen.contains("couldn't be saved")
}

const one_photo = Version { headline: "One", photos: [10] }
const another_photo = Version { headline: "Another", photos: [20] }

test "Undo brings a paper back with all its photos, and they outlast a reload" {
  set_time_limit(120s)
  (tab, six) = (open_tab("/"), Version { headline: "Six" }.with_photos(30, 6))
  for version in [six, one_photo, another_photo] { open(tab, version) }
  for _ in 0..2 { tab.click("Undo") }
  check_shown(tab, six)
  tab.reload()
  check_shown(tab, six)
}

test "photos that were refused, or are no longer used, leave room for others" {
  set_time_limit(120s)
  tab = open_tab("/")
  open(tab, Version { ..one_photo, bytes_each: each(3_000_000, 6_000_000) })
  open(tab, Version { ..another_photo, bytes_each: 3_000_000 })
  tab.reload()
  expect tab.texts(css(".summary strong")) == ["Another", "Untitled story"]
  check_shown(tab, another_photo)
}

test "if Undo can't save a paper's photos, it shows them and says so" {
  set_time_limit(120s)
  tab = open_tab("/")
  for version in [one_photo, another_photo] { open(tab, version) }
  tab.set_storage_full(true)
  tab.click("Undo")
  expect shows_photos(tab, one_photo) and tab.has_text(css(".toasts"), "no room to keep the photos")
}

fn long_text() -> Text { "Word after word, on it goes, and on. ".repeat(2000) }

const full = Version { headline: "Full", holder: :greeting }.with_photos(10, 25, bytes: nearly_full)

fn open_full_paper() -> BrowserTab {
  tab = open_tab("/")
  open(tab, full)
  expect shows_photos(tab, full) and not has_warning(tab)
  tab
}

test "a full paper comes back over a long one, by Undo or from its copy" {
  set_time_limit(300s)
  tab = open_full_paper()
  choose_from_menu(tab, "Save a copy as a file")
  long = Version { headline: "Long", body: long_text(), photos: [50], holder: :greeting }
  open(tab, long)
  expect shows_photos(tab, long)
  if each(true, false) {
    tab.click("Undo")
  } else {
    replace_with_file(tab, tab.downloads()[0].body)
  }

  expect shows_photos(tab, full) and not has_warning(tab)
  tab.reload()
  expect shows_photos(tab, full)
}

test "a full paper's photos make way for a blank paper's words, and come back with Undo" {
  set_time_limit(300s)
  tab = open_full_paper()
  choose_from_menu(tab, "Start a blank paper")
  tab.click("Replace")
  tab.click("Paste in news")
  tab.paste("Your stories", long_text())
  tab.click("Set 1 story")
  expect not has_warning(tab)
  if each(true, false) {
    tab.reload()
    expect unicode.words(tab.texts(css(".as-text")).join(" ")) == unicode.words(long_text())
  } else {
    for _ in 0..2 { tab.click("Undo") }
    expect shows_photos(tab, full) and not has_warning(tab)
    tab.reload()
    expect shows_photos(tab, full)
  }
}

type Step = open(Version) | rewrite | remove_photo | undo | redo | reload

// Spaces are quick to lay out.
const padded_text = "Long{" ".repeat(80_000)}text"

// Many papers are either nearly all photos or nearly all text, since those are the ones that clash.
// Starting a browser is slow, so there are a few long runs in place of many short ones.
fn drawn_steps(seed: Int, holder: Holder) -> List<Step> {
  var rng = random.new(seed)
  var steps: List<Step> = [:open(Version { headline: "First", holder }.with_photos(10, 6))]
  for i in 2..32 {
    (first, count, is_long) = (10 * i, 1 + rng.below(7), rng.below(4) == 0)
    short = Version { headline: "P{i}", holder }
    long = Version { ..short, body: padded_text }
    (mostly_short, mostly_long) = if is_long { (long, short) } else { (short, long) }
    steps.push(match rng.below(20) {
      0..=2 => :open(mostly_short.with_photos(first, count, bytes: nearly_full))
      3..=5 => :open(mostly_long.with_photos(first, count - 1))
      6 => :open(mostly_short.with_photos(first, count, bytes: 3_000_000))
      7..=8 => :open(mostly_short.with_photos(first, count, bytes: room + 4 * count))
      9..=10 => :rewrite
      11..=12 => :remove_photo
      13..=17 => :undo
      18 => :redo
      else => :reload
    })
  }

  steps
}

// Makes a short lead long, or a long one short.
fn rewrite(tab: BrowserTab, now: Version) -> Version {
  next = Version { ..now, body: if now.body == padded_text { "Short text" } else { padded_text } }
  tab.click(css("#story-1"))
  tab.press_in("Story", "ctrl+a")
  tab.paste("Story", next.body)
  tab.click("All stories")
  next
}

fn remove_first_photo(tab: BrowserTab, now: Version) -> Version {
  match now.holder {
    :story => for target in [css("#story-{now.photos[0]}"), "None", "All stories"] {
      tab.click(target)
    }
    :greeting => for target in [
      "Greetings",
      css("#greeting-{now.photos[0]}"),
      "Delete",
      "Stories",
    ] {
      tab.click(target)
    }
  }

  Version { ..now, photos: now.photos[1..] }
}

// A model of Undo: the versions that it can reach, and which of them is shown.
data History { versions: List<Version>, at: Size = 0 }

fn History.now(self) -> Version { @versions[@at] }

fn History.add(edit self, version: Version) {
  @versions = @versions[..@at + 1] + [version]
  @at += 1
}

fn take_steps(steps: [Step]) {
  (tab, lead) = (open_tab("/"), sample.retirement().stories[0])
  var history = History { versions: [Version { headline: lead.headline, body: lead.body }] }
  for step in steps {
    // This clears away the notices of the last step.
    wait(1m)
    now = history.now()
    match step {
      :open(version) => {
        open(tab, version)
        if version.fits() { history.add(version) }
      }
      :rewrite => history.add(rewrite(tab, now))
      :remove_photo if not now.photos.is_empty() => history.add(remove_first_photo(tab, now))
      :undo if history.at > 0 => {
        tab.click("Undo")
        history.at -= 1
      }
      :redo if history.at + 1 < history.versions.size => {
        tab.click("Redo")
        history.at += 1
      }
      :reload if now.fits() => {
        tab.reload()
        history = History { versions: [now] }
      }
      else => continue
    }

    check_shown(tab, history.now())
    if history.now().fits() { check_stored(history.now()) }
    is_refused = step is :open(version) and not version.fits()
    expect has_warning(tab) == (is_refused or not history.now().fits())
  }
}

test "whatever is opened, written or undone, a paper is stored whole if it fits, or else says so" {
  set_time_limit(300s)
  take_steps(drawn_steps(each(0..3), :greeting))
}

test "a paper whose photos belong to its stories is stored whole in the same way" {
  set_time_limit(300s)
  take_steps(drawn_steps(each(3..7), :story))
}

test "a paper that doesn't fit leaves the last that did in the store, even if another is refused" {
  set_time_limit(300s)
  tab = open_full_paper()
  long = rewrite(tab, full)
  open(tab, Version { headline: "Heavy", photos: [50], bytes_each: room })
  check_shown(tab, long)
  check_stored(full)
  expect tab.screen().contains("couldn't be saved")
}

const unreadable = "The paper that this browser had stored couldn’t be read, so this is the sample."

test "a stored paper that can't be read is said to be, until that's dismissed" {
  set_time_limit(120s)
  tab = open_tab("/")
  expect not tab.is_visible(unreadable)
  open(tab, one_photo)
  whole = tab.stored(:local, "paper") else panic("nothing was stored")
  damaged = whole[..whole.size - 40]
  tab.store(:local, "paper", damaged, is_heard: false)
  tab.reload()
  expect tab.count(css(".piece")) == 8 and tab.is_visible(unreadable)

  wait(1m)
  turn_period(tab, :victorian)
  expect tab.is_visible(unreadable) and tab.stored(:local, "paper.unread") == damaged
  tab.set_printing(true)
  expect not tab.is_visible(unreadable) and tab.is_visible(css(".page-1"))
  tab.set_printing(false)
  tab.click("Dismiss")
  wait(1s)
  expect not tab.is_visible(unreadable)
}

table Damage | text: Str {
  emptied    | ""
  cut_short  | `{"stories": [{"id": 1, "headl`
  not_json   | "hello"
  mistyped   | `{"stories": 7, "photos": 7}`
  off_limits | `{"dials": {"columns": 0}, "photos": {"1": 2}}`
}

// This goes through all that the page stores, and the damage may come while the page is open.
test "whatever is stored and can't be read, the page says so once" {
  set_time_limit(120s)
  (tab, is_open) = (open_tab("/"), each(false, true))
  open(tab, one_photo)
  expect tab.stored_keys(:local).size >= 2
  for key in tab.stored_keys(:local) {
    sound = tab.stored(:local, key) else panic("a key has gone")
    for damage in Damage.all {
      tab.store(:local, key, damage.text, is_heard: is_open)
      if not is_open { tab.reload() }
      expect tab.texts(css(".toasts")).join(" ").split_text("couldn’t be read").list().size == 2

      tab.store(:local, key, sound, is_heard: false)
      tab.reload()
      expect shows_photos(tab, one_photo) and not tab.screen().contains("couldn’t be read")
    }
  }
}

test "the page says so if a greeting's photo can't be read" {
  set_time_limit(120s)
  tab = open_tab("/")
  tab.store(
    :local,
    "paper",
    `{"greetings": [{"id": 1, "picture": {"snapshot": {"photo": "a", "shape": 66}}}]}`,
  )
  tab.store(:local, "album", "hello")
  expect tab.count(css(".greeting")) == 1 and tab.has_text(css(".toasts"), "frames are empty")
}
