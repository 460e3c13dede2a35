import test_tabs { BrowserTab, becomes_true, css, open_tab }
import ../testing/controls {
  choose_from_menu, from_base64, give_photo, offer_photo, open_file, turn_columns, write_greeting,
}
import ../testing/reading { printed }

with test_tabs

const cat_picture = ".story-5 image"

fn open_cat() -> BrowserTab {
  tab = open_tab("/")
  tab.click("Edit Cat Not Consulted")
  tab
}

test "an engraving and its caption are printed, and both go with None" {
  set_time_limit(120s)
  tab = open_cat()
  tab.click("Engraving of a trophy")
  tab.paste("Caption", "Best in show")
  tab.click("Engraving of a sailboat")
  expect tab.attribute(css(cat_picture), "href") == "/drawings/sailboat.svg"
  expect printed(tab, 5, "caption") == "Best in show"
  tab.click("None")
  expect tab.count(css(cat_picture)) == 0 and printed(tab, 5, "caption") == ""
}

test "a photo is printed, and is still there after a reload" {
  set_time_limit(120s)
  tab = open_cat()
  give_photo(tab)
  expect tab.count(css(cat_picture)) == 1
  tab.reload()
  expect (tab.attribute(css(cat_picture), "href") else "").starts_with("data:image/jpeg")
}

test "a file that isn't a picture is refused" {
  set_time_limit(120s)
  tab = open_cat()
  offer_photo(tab, file: "Not a picture".bytes)
  expect becomes_true(5s, () => tab.has_text(css(".toasts"), "couldn’t be read as a picture"))
  expect tab.count(css(cat_picture)) == 0
}

test "a photo that can't be saved is refused" {
  set_time_limit(120s)
  tab = open_cat()
  tab.set_storage_full(true)
  offer_photo(tab)
  expect becomes_true(5s, () => tab.has_text(css(".toasts"), "no room for another photo"))
  expect tab.count(css(cat_picture)) == 0
}

// These are PNGs, with their widths and heights.
const pngs: List<(Text, Int, Int)> = [
  (
    "iVBORw0KGgoAAAANSUhEUgAAAAMAAAAECAAAAABuRtrbAAAADklEQVR42mNoaGhgQMIAMBAGAVBh0vMAAAAASUVORK5CYII=",
    3,
    4,
  ),
  (
    "iVBORw0KGgoAAAANSUhEUgAAAAQAAAAJCAAAAAAwBNJ8AAAADklEQVR42mNoAAIGIgkAlTwSAU/SBiwAAAAASUVORK5CYII=",
    4,
    9,
  ),
  (
    "iVBORw0KGgoAAAANSUhEUgAAAAkAAAACCAAAAACvPakPAAAADklEQVR42mNogAEGOAsAWhQJAa96c/EAAAAASUVORK5CYII=",
    9,
    2,
  ),
]

// The percentage that's drawn of the cat's photo, which is this wide and high.
fn share_shown(tab: BrowserTab, width: Int, height: Int) -> Int {
  expect tab.attribute(css(cat_picture), "preserveAspectRatio") == "xMidYMin slice"
  [across, down] = ["width", "height"].filter_map(
    name => tab.attribute(css(cat_picture), name)?.to_int()
  ) else panic("the picture has no size")

  100 * min(across * height, down * width) / max(across * height, down * width)
}

test "two thirds of a photo is drawn, whether it's upright, very tall or a panorama" {
  set_time_limit(120s)
  (png, width, height) = pngs[each(0..3)]
  tab = open_cat()
  give_photo(tab, file: from_base64(png))
  for columns in 2..=6 {
    turn_columns(tab, columns)
    expect share_shown(tab, width, height) >= 66
  }
}

test "two thirds of a photo is drawn in an older copy, which has it as less extreme than it is" {
  set_time_limit(120s)
  (index, real, recorded) = each((1, 225, 135), (2, 22, 40))
  (png, width, height) = pngs[index]
  tab = open_cat()
  give_photo(tab, file: from_base64(png))
  choose_from_menu(tab, "Save a copy as a file")
  saved = tab.downloads()[0].body.utf8_lossy()
  older = saved.replace("\"shape\":{real},", "\"shape\":{recorded},")
  expect older != saved

  other = open_tab("/", browser: "laptop")
  open_file(other, older.bytes)
  expect becomes_true(5s, () => other.count(css(cat_picture)) == 1)
  expect share_shown(other, width, height) >= 66
}

// The first two are 2000 by 1500 pixels, and differ only in their right halves.
const half_clear: [u8] = embed "../testing/photos/half_clear.png"
const half_white: [u8] = embed "../testing/photos/half_white.png"
const small: [u8] = embed "../testing/photos/small.png"

// The JPEG that's stored when a story or a greeting is given this file.
fn stored_jpeg(is_greeting: Bool, file: [u8], browser: Str) -> List<u8> {
  tab = open_tab("/", browser: browser)
  if is_greeting { write_greeting(tab, "Hello") } else { tab.click("Edit Cat Not Consulted") }
  give_photo(tab, file: file)
  stored = tab.stored(:local, "album") else panic("nothing was stored")
  from_base64((stored.cut_text("data:image/jpeg;base64,").1 else panic("no JPEG")).cut('"').0)
}

// These bytes begin a JPEG's frame, whose height and width come next.
fn size_of(jpeg: [u8]) -> (Int, Int)? {
  at = try jpeg.find_bytes([0xff, 0xc0, 0, 17, 8])
  (Int(try jpeg.be16(at + 7)), Int(try jpeg.be16(at + 5)))
}

test "a large photo is shrunk, a greeting's more than a story's, and what's clear becomes white" {
  set_time_limit(120s)
  (is_greeting, size) = each((false, (1100, 825)), (true, (750, 563)))
  jpeg = stored_jpeg(is_greeting, half_clear, "first")
  expect size_of(jpeg) == size
  expect jpeg == stored_jpeg(is_greeting, half_white, "second")
  expect size_of(stored_jpeg(is_greeting, small, "third")) == (400, 300)
}
