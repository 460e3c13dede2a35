import codec
import test_tabs { BrowserTab, becomes_true, css, open_tab }
import ../reading { printed }

with test_tabs

const cat_picture = ".story-5 image"

// This is a PNG that's two pixels wide and one high.
const tiny_png =
  "iVBORw0KGgoAAAANSUhEUgAAAAIAAAABCAIAAAB7QOjdAAAAD0lEQVR4nGM4YKCgkHAAAAfXAlF8mPV5AAAAAElFTkSuQmCC"

fn choose_file(tab: BrowserTab, name: Str, bytes: [u8]) {
  tab.add_file(name, "image/png", bytes)
  tab.click("Edit Cat Not Consulted")
  tab.type(css(".picker input"), name)
}

test "an engraving and its caption are printed, and both go with None" {
  set_time_limit(120s)
  tab = open_tab("/")
  tab.click("Edit Cat Not Consulted")
  tab.click("Engraving of a trophy")
  tab.paste("Caption", "Best in show")
  tab.click("Engraving of a sailboat")
  expect tab.attribute(css(cat_picture), "href") == "/drawings/sailboat.svg"
  expect printed(tab, 5, "caption") == "Best in show"
  tab.click("None")
  expect tab.count(css(cat_picture)) == 0 and printed(tab, 5, "caption") == ""
}

test "a photo is printed, and is still there after a reload" {
  set_time_limit(120s)
  tab = open_tab("/")
  choose_file(tab, "cat.png", codec.from_base64(tiny_png) else [])
  expect becomes_true(5s, () => tab.count(css(cat_picture)) == 1)
  tab.reload()
  expect (tab.attribute(css(cat_picture), "href") else "").starts_with("data:image/jpeg")
}

test "a file that isn't a picture is refused" {
  set_time_limit(120s)
  tab = open_tab("/")
  choose_file(tab, "notes.png", "Not a picture".bytes)
  expect becomes_true(5s, () => tab.has_text(css(".toasts"), "couldn’t be read as a picture"))
  expect tab.count(css(cat_picture)) == 0
}

test "a photo that can't be saved is refused" {
  set_time_limit(120s)
  tab = open_tab("/")
  tab.set_storage_full(true)
  choose_file(tab, "cat.png", codec.from_base64(tiny_png) else [])
  expect becomes_true(5s, () => tab.has_text(css(".toasts"), "no room for another photo"))
  expect tab.count(css(cat_picture)) == 0
}
