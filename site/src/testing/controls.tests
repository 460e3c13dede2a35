// Works the page's controls, for the page tests.
import codec
import json
import test_tabs { BrowserTab, becomes_true, css, open_tab }
import ../press/paper { Columns, Era, Loudness, Paper }
import ./reading { photo_count }

pub fn open_paper(paper: Paper) -> BrowserTab {
  tab = open_tab("/")
  tab.store(:local, "paper", json.encode(paper))
  tab
}

// Each dial's slider counts from 0.
pub fn turn_headlines(tab: BrowserTab, stop: Loudness) { tab.type("Headlines", "{stop - 1}") }
pub fn turn_period(tab: BrowserTab, era: Era) { tab.type("Period", "{Int(era)}") }
pub fn turn_columns(tab: BrowserTab, columns: Columns) { tab.type("Columns", "{columns - 2}") }

pub fn set_loudness(tab: BrowserTab, story: Int, choice: Str) {
  tab.click(css("#story-{story}"))
  tab.type("Loudness", choice)
  tab.click("All stories")
}

pub const wish = "Forty-one years, and never once late. Enjoy the tea!"

pub fn write_greeting(tab: BrowserTab, title: Str) {
  tab.click("Greetings")
  tab.click("Write a greeting")
  expect tab.is_focused("Title")
  tab.paste("Title", title)
  tab.paste("Message", wish)
  tab.paste("Signature", "Love from us all")
}

// Picks from the menu of an advertisement or the weather.
pub fn pick(tab: BrowserTab, title: Str, item: Str) {
  tab.click(css(".offer[aria-label='{title}']"))
  tab.click(item)
}

// This is a PNG that's two pixels wide and one high.
const tiny_png = from_base64(
  "iVBORw0KGgoAAAANSUhEUgAAAAIAAAABCAIAAAB7QOjdAAAAD0lEQVR4nGM4YKCgkHAAAAfXAlF8mPV5AAAAAElFTkSuQmCC"
)

// Offers a file as the photo of the story or the greeting that's open.
pub fn offer_photo(tab: BrowserTab, file: [u8] = tiny_png) {
  tab.add_file("photo.png", "image/png", file)
  tab.type(css(".picker input"), "photo.png")
}

// The same, and waits until the photo is printed.
pub fn give_photo(tab: BrowserTab, file: [u8] = tiny_png) {
  before = photo_count(tab)
  offer_photo(tab, file)
  expect becomes_true(5s, () => photo_count(tab) == before + 1)
}

pub fn from_base64(text: Str) -> List<u8> {
  codec.from_base64(text) else panic("that isn't base64")
}

pub fn choose_from_menu(tab: BrowserTab, item: Str) {
  tab.click("Paper")
  tab.click(item)
}

pub fn open_file(tab: BrowserTab, contents: [u8]) {
  tab.add_file("paper.json", "application/json", contents)
  tab.type(css(".toolbar input"), "paper.json")
}

pub const question = "Replace your paper?"

// Opens a file in place of whatever is there.
pub fn replace_with_file(tab: BrowserTab, contents: [u8]) {
  open_file(tab, contents)
  if tab.is_visible(question) { tab.click("Replace") }
}
