// Nothing that a person has made is lost: not by Undo, a full browser or another tab.
import test_tabs { BrowserTab, css, open_tab }
import ./copies { open_file }

with test_tabs

fn photo(id: Int, bytes: Int = 0) -> Text {
  "data:image/png;base64,{id.zero_pad(4)}{"AAAA".repeat(bytes / 4)}"
}

// Opens a paper in which each story has a photo of its own.
fn open_photos(tab: BrowserTab, ids: [Int], bytes_each: Int = 0) {
  story = `{"id": ID, "headline": "Story ID", "picture": {"source": {"photo": "ID"}}}`
  stories = ids.map(id => story.replace("ID", "{id}")).join(",")
  photos = ids.map(id => "\"{id}\": \"{photo(id, bytes_each)}\"").join(",")
  file = `{"paper": {"stories": [STORIES]}, "album": {"photos": {PHOTOS}}}`
  open_file(tab, file.replace("STORIES", stories).replace("PHOTOS", photos).bytes)
}

fn shows_photo(tab: BrowserTab, id: Int) -> Bool {
  (tab.attribute(css(".story-{id} image"), "href") else "").starts_with(photo(id))
}

test "Undo brings a paper back with all its photos, and they outlast a reload" {
  set_time_limit(120s)
  (tab, six) = (open_tab("/"), [1, 2, 3, 4, 5, 6])
  open_photos(tab, six)
  open_photos(tab, [7])
  open_photos(tab, [8])
  tab.click("Undo")
  tab.click("Undo")
  expect six.filter(id => shows_photo(tab, id)) == six
  tab.reload()
  expect six.filter(id => shows_photo(tab, id)) == six
}

// A browser has room for about five million bytes.
test "photos that were refused, or are no longer used, leave room for others" {
  set_time_limit(120s)
  tab = open_tab("/")
  open_photos(tab, [1], bytes_each: each(3_000_000, 6_000_000))
  open_photos(tab, [2], bytes_each: 3_000_000)
  tab.reload()
  expect tab.texts(css(".summary strong")) == ["Story 2"]
  expect shows_photo(tab, 2)
}
