// Nothing that a person has made is lost: not by Undo, a full browser or another tab.
import random
import test_tabs { BrowserTab, css, open_tab, wait }
import ../testing/controls { replace_with_file, turn_period }

with test_tabs

fn photo(id: Int, bytes: Int = 0) -> Text {
  "data:image/png;base64,{id.zero_pad(4)}{"AAAA".repeat(bytes / 4)}"
}

// Opens a paper in which each story has a photo of its own.
fn open_photos(tab: BrowserTab, ids: [Int], bytes_each: Int = 0) {
  story = `{"id": ID, "headline": "Story ID", "picture": {"source": {"photo": "ID"}}}`
  stories = ids.map(id => story.replace("ID", "{id}")).join(",")
  photos = ids.map(id => "\"{id}\": \"{photo(id, bytes_each)}\"").join(",")
  file = `{"paper": {"stories": [STORIES]}, "album": {"photos": {PHOTOS}}}`
  replace_with_file(tab, file.replace("STORIES", stories).replace("PHOTOS", photos).bytes)
}

fn shows_photo(tab: BrowserTab, id: Int) -> Bool {
  (tab.attribute(css(".story-{id} image"), "href") else "").starts_with(photo(id))
}

test "Undo brings a paper back with all its photos, and they outlast a reload" {
  set_time_limit(120s)
  (tab, six) = (open_tab("/"), [1, 2, 3, 4, 5, 6])
  open_photos(tab, six)
  open_photos(tab, [7])
  open_photos(tab, [8])
  tab.click("Undo")
  tab.click("Undo")
  expect six.filter(id => shows_photo(tab, id)) == six
  tab.reload()
  expect six.filter(id => shows_photo(tab, id)) == six
}

// A browser has room for about five million bytes.
test "photos that were refused, or are no longer used, leave room for others" {
  set_time_limit(120s)
  tab = open_tab("/")
  open_photos(tab, [1], bytes_each: each(3_000_000, 6_000_000))
  open_photos(tab, [2], bytes_each: 3_000_000)
  tab.reload()
  expect tab.texts(css(".summary strong")) == ["Story 2"]
  expect shows_photo(tab, 2)
}

table Weight | bytes: Int {
  light      | 0
  heavy      | 3_000_000
  too_heavy  | 6_000_000
}

type Step = open(Int, Weight) | remove_photo | undo | redo | reload

// Starting a browser is slow, so there are a few long runs in place of many short ones.
fn drawn_steps(seed: Int) -> List<Step> {
  var rng = random.new(seed), steps = List<Step>()
  for _ in 0..30 {
    steps.push(match rng.below(10) {
      0..=3 => :open(1 + rng.below(7), Weight.all[rng.below(3)])
      4 => :remove_photo
      5..=7 => :undo
      8 => :redo
      else => :reload
    })
  }

  steps
}

test "the paper shows all its photos, and is refused only ones that can't fit" {
  set_time_limit(300s)
  tab = open_tab("/")

  // These are the photos that each version of the paper has.
  var versions: List<List<Int>> = [[]], at = 0
  for i, step in [Step.open(6, :light)] + drawn_steps(each(0..4)) {
    var next: List<Int>? = none
    match step {
      :open(count, weight) => {
        ids = List.filled_by(count, it => 10 * i + it)
        open_photos(tab, ids, bytes_each: weight.bytes / count)
        if weight != :too_heavy { next = ids }
      }
      :remove_photo => if versions[at].first() is some(id) {
        tab.click("Edit Story {id}")
        tab.click("None")
        tab.click("All stories")
        next = versions[at][1..]
      }
      :undo => if at > 0 {
        tab.click("Undo")
        at -= 1
      }
      :redo => if at + 1 < versions.size {
        tab.click("Redo")
        at += 1
      }
      :reload => {
        tab.reload()
        (versions, at) = ([versions[at]], 0)
      }
    }

    if next is some(ids) { (versions, at) = (versions[..at + 1] + [ids], at + 1) }
    expect tab.count(css("image[href^='data:']")) == versions[at].size
    expect versions[at].all(id => shows_photo(tab, id))
  }
}

test "if Undo can't save a paper's photos, it shows them and says so" {
  set_time_limit(120s)
  tab = open_tab("/")
  open_photos(tab, [1])
  open_photos(tab, [2])
  tab.set_storage_full(true)
  tab.click("Undo")
  expect shows_photo(tab, 1) and tab.has_text(css(".toasts"), "no room to keep the photos")
}

test "Undo brings back a story that was typed over on a later visit" {
  tab = open_tab("/")
  tab.click("Write a story")
  tab.paste("Story", "An hour of work.")
  tab.click("All stories")
  tab.click("Edit Untitled story")
  tab.type("Story", "x")
  tab.click("Undo")
  expect tab.value("Story") == "An hour of work."
}

test "each visit to a field is one step to undo, and to redo" {
  set_time_limit(120s)
  (panel, field) = each(
    ("Stories", "Headline"),
    ("Stories", "Subheading"),
    ("Stories", "Byline"),
    ("Stories", "Story"),
    ("Stories", "Caption"),
    ("Masthead", "Name of the paper"),
    ("Masthead", "Motto"),
    ("Masthead", "Place"),
    ("Masthead", "Date"),
  )

  tab = open_tab("/")
  tab.click("Edit Giant Cake Crosses Town Under Escort")
  tab.click(panel)
  versions = [tab.value(field), "Aa", "Bb"]
  for text in versions[1..] {
    tab.type(field, text)
    tab.focus("Print")
  }

  for (button, version) in [("Undo", 1), ("Undo", 0), ("Redo", 1), ("Redo", 2)] {
    tab.click(button)
    expect tab.value(field) == versions[version]
  }
}

const unreadable = "The paper that this browser had stored couldn’t be read, so this is the sample."

test "a stored paper that can't be read is said to be, until that's dismissed" {
  set_time_limit(120s)
  tab = open_tab("/")
  expect not tab.is_visible(unreadable)
  open_photos(tab, [1])
  whole = tab.stored(:local, "paper") else panic("nothing was stored")
  damaged = whole[..whole.size - 40]
  tab.store(:local, "paper", damaged, is_heard: false)
  tab.reload()
  expect tab.count(css(".piece")) == 8 and tab.is_visible(unreadable)

  wait(1m)
  turn_period(tab, :victorian)
  expect tab.is_visible(unreadable) and tab.stored(:local, "paper.unread") == damaged
  tab.set_printing(true)
  expect not tab.is_visible(unreadable) and tab.is_visible(css(".page-1"))
  tab.set_printing(false)
  tab.click("Dismiss")
  wait(1s)
  expect not tab.is_visible(unreadable)
}

table Damage | text: Str {
  emptied    | ""
  cut_short  | `{"stories": [{"id": 1, "headl`
  not_json   | "hello"
  mistyped   | `{"stories": 7, "photos": 7}`
  off_limits | `{"dials": {"columns": 0}, "photos": {"1": 2}}`
}

// This goes through all that the page stores, and the damage may come while the page is open.
test "whatever is stored and can't be read, the page says so once" {
  set_time_limit(120s)
  (tab, is_open) = (open_tab("/"), each(false, true))
  open_photos(tab, [1])
  expect tab.stored_keys(:local).size >= 2
  for key in tab.stored_keys(:local) {
    sound = tab.stored(:local, key) else panic("a key has gone")
    for damage in Damage.all {
      tab.store(:local, key, damage.text, is_heard: is_open)
      if not is_open { tab.reload() }
      expect tab.texts(css(".toasts")).join(" ").split_text("couldn’t be read").list().size == 2

      tab.store(:local, key, sound, is_heard: false)
      tab.reload()
      expect shows_photo(tab, 1) and not tab.screen().contains("couldn’t be read")
    }
  }
}

test "the page says so if a greeting's photo can't be read" {
  set_time_limit(120s)
  tab = open_tab("/")
  tab.store(
    :local,
    "paper",
    `{"greetings": [{"id": 1, "picture": {"snapshot": {"photo": "a", "shape": 66}}}]}`,
  )
  tab.store(:local, "album", "hello")
  expect tab.count(css(".greeting")) == 1 and tab.has_text(css(".toasts"), "frames are empty")
}
