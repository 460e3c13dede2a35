import codec
import test_tabs { BrowserTab, becomes_true, css, open_tab }
import ../reading { printed }

with test_tabs

const cat_picture = ".story-5 image"

// This is a PNG that's two pixels wide and one high.
pub const tiny_png =
  "iVBORw0KGgoAAAANSUhEUgAAAAIAAAABCAIAAAB7QOjdAAAAD0lEQVR4nGM4YKCgkHAAAAfXAlF8mPV5AAAAAElFTkSuQmCC"

fn choose_file(tab: BrowserTab, name: Str, bytes: [u8]) {
  tab.add_file(name, "image/png", bytes)
  tab.click("Edit Cat Not Consulted")
  tab.type(css(".picker input"), name)
}

test "an engraving and its caption are printed, and both go with None" {
  set_time_limit(120s)
  tab = open_tab("/")
  tab.click("Edit Cat Not Consulted")
  tab.click("Engraving of a trophy")
  tab.paste("Caption", "Best in show")
  tab.click("Engraving of a sailboat")
  expect tab.attribute(css(cat_picture), "href") == "/drawings/sailboat.svg"
  expect printed(tab, 5, "caption") == "Best in show"
  tab.click("None")
  expect tab.count(css(cat_picture)) == 0 and printed(tab, 5, "caption") == ""
}

test "a photo is printed, and is still there after a reload" {
  set_time_limit(120s)
  tab = open_tab("/")
  choose_file(tab, "cat.png", codec.from_base64(tiny_png) else [])
  expect becomes_true(5s, () => tab.count(css(cat_picture)) == 1)
  tab.reload()
  expect (tab.attribute(css(cat_picture), "href") else "").starts_with("data:image/jpeg")
}

test "a file that isn't a picture is refused" {
  set_time_limit(120s)
  tab = open_tab("/")
  choose_file(tab, "notes.png", "Not a picture".bytes)
  expect becomes_true(5s, () => tab.has_text(css(".toasts"), "couldn’t be read as a picture"))
  expect tab.count(css(cat_picture)) == 0
}

test "a photo that can't be saved is refused" {
  set_time_limit(120s)
  tab = open_tab("/")
  tab.set_storage_full(true)
  choose_file(tab, "cat.png", codec.from_base64(tiny_png) else [])
  expect becomes_true(5s, () => tab.has_text(css(".toasts"), "no room for another photo"))
  expect tab.count(css(cat_picture)) == 0
}

// These are PNGs, with their widths and heights.
const pngs: List<(Text, Int, Int)> = [
  (
    "iVBORw0KGgoAAAANSUhEUgAAAAMAAAAECAAAAABuRtrbAAAADklEQVR42mNoaGhgQMIAMBAGAVBh0vMAAAAASUVORK5CYII=",
    3,
    4,
  ),
  (
    "iVBORw0KGgoAAAANSUhEUgAAAAQAAAAJCAAAAAAwBNJ8AAAADklEQVR42mNoAAIGIgkAlTwSAU/SBiwAAAAASUVORK5CYII=",
    4,
    9,
  ),
  (
    "iVBORw0KGgoAAAANSUhEUgAAAAkAAAACCAAAAACvPakPAAAADklEQVR42mNogAEGOAsAWhQJAa96c/EAAAAASUVORK5CYII=",
    9,
    2,
  ),
]

// The percentage that's drawn of the cat's photo, which is this wide and high.
fn share_shown(tab: BrowserTab, width: Int, height: Int) -> Int {
  expect tab.attribute(css(cat_picture), "preserveAspectRatio") == "xMidYMin slice"
  [across, down] = ["width", "height"].filter_map(
    name => tab.attribute(css(cat_picture), name)?.to_int()
  ) else panic("the picture has no size")

  100 * min(across * height, down * width) / max(across * height, down * width)
}

test "two thirds of a photo is drawn, whether it's upright, very tall or a panorama" {
  set_time_limit(120s)
  (png, width, height) = pngs[each(0..3)]
  tab = open_tab("/")
  choose_file(tab, "cat.png", codec.from_base64(png) else [])
  expect becomes_true(5s, () => tab.count(css(cat_picture)) == 1)
  for columns in 0..5 {
    tab.type("Columns", "{columns}")
    expect share_shown(tab, width, height) >= 66
  }
}

test "two thirds of a photo is drawn in an older copy, which has it as less extreme than it is" {
  set_time_limit(120s)
  (index, real, recorded) = each((1, 225, 135), (2, 22, 40))
  (png, width, height) = pngs[index]
  tab = open_tab("/")
  choose_file(tab, "cat.png", codec.from_base64(png) else [])
  expect becomes_true(5s, () => tab.count(css(cat_picture)) == 1)
  tab.click("Paper")
  tab.click("Save a copy as a file")
  saved = tab.downloads()[0].body.utf8_lossy()
  older = saved.replace("\"shape\":{real},", "\"shape\":{recorded},")
  expect older != saved

  other = open_tab("/", browser: "laptop")
  other.add_file("paper.json", "application/json", older.bytes)
  other.type(css(".toolbar input"), "paper.json")
  expect becomes_true(5s, () => other.count(css(cat_picture)) == 1)
  expect share_shown(other, width, height) >= 66
}
