import test_tabs { BrowserTab, css, open_tab }
import ../testing/controls { set_loudness, turn_headlines }
import ../testing/reading { check_sample_words, place_of, places }

with test_tabs

const others = [1, 2, 4, 5, 6, 7, 8]
const pin_cake = "Pin Giant Cake Crosses Town Under Escort"
const pin_husband = "Pin Husband Braces for Weekday Supervision"

test "a pinned story stays where it is while the rest are reshuffled" {
  set_time_limit(120s)
  tab = open_tab("/")
  (cake, before) = (place_of(tab, 3), places(tab, others))
  tab.click(pin_cake)
  expect tab.attribute(pin_cake, "aria-pressed") == "true"
  expect place_of(tab, 3) == cake and places(tab, others) == before

  for _ in 0..3 {
    previous = places(tab, others)
    tab.click("Reshuffle")
    expect place_of(tab, 3) == cake and places(tab, others) != previous
  }

  tab.reload()
  expect place_of(tab, 3) == cake
}

test "taking a pin out moves nothing, and lets the story go at the next shuffles" {
  set_time_limit(120s)
  tab = open_tab("/")
  tab.click(pin_cake)
  tab.click("Reshuffle")
  (cake, before) = (place_of(tab, 3), places(tab, others))
  tab.click(pin_cake)
  expect places(tab, others) == before

  var seen = Set.of([cake])
  for _ in 0..4 {
    tab.click("Reshuffle")
    seen.add(place_of(tab, 3))
  }

  expect seen.size > 1
}

test "a story can be pinned and opened from the page itself" {
  tab = open_tab("/")
  tab.click(css("[data-story='3'] .tack"))
  expect tab.attribute(pin_cake, "aria-pressed") == "true"
  tab.click(css("[data-story='5'] .opener"))
  expect tab.value("Headline") == "Cat Not Consulted"
}

test "a deleted story's pin doesn't pass to the next one written" {
  tab = open_tab("/")
  tab.click("Pin A Letter to the Editor")
  tab.click("Edit A Letter to the Editor")
  tab.click("Delete")
  tab.click("Write a story")
  tab.click("All stories")
  expect tab.attribute("Pin Untitled story", "aria-pressed") == "false"
  expect tab.is_disabled("Pin Untitled story")
}

test "with everything pinned, Reshuffle says so, and a pin that's crowded out says so too" {
  set_time_limit(120s)
  tab = open_tab("/")
  for story in 1..=8 { tab.click(css("[data-story='{story}'] .tack")) }
  tab.click("Reshuffle")
  expect tab.is_visible("No other layout turned up, so only the fillers have changed.")
  expect not tab.has_text(css(".ranking"), "No room for its pin")
  turn_headlines(tab, 11)
  expect tab.has_text(css(".ranking"), "No room for its pin")
}

fn begins_in_front(tab: BrowserTab, story: Int) -> Bool {
  tab.count(css(".page-1 .story-{story} .as-headline")) > 0
}

fn has_no_room(tab: BrowserTab, story: Int) -> Bool {
  tab.has_text(css("#story-{story}"), "No room for its pin")
}

test "a pin doesn't keep the lead off the front page when the headlines are turned up" {
  set_time_limit(120s)
  tab = open_tab("/")
  tab.click(pin_husband)
  turn_headlines(tab, 11)
  expect begins_in_front(tab, 1)
  for _ in 0..5 {
    tab.click("Reshuffle")
    expect begins_in_front(tab, 1)
  }
}

test "pins that gave way to the lead are kept, and go back with the dial" {
  set_time_limit(120s)
  tab = open_tab("/")
  pinned = places(tab, [2, 3])
  tab.click(pin_husband)
  tab.click(pin_cake)
  turn_headlines(tab, 9)
  expect begins_in_front(tab, 1)
  expect [2, 3].all(story => begins_in_front(tab, story) or has_no_room(tab, story))
  tab.click("Reshuffle")
  turn_headlines(tab, 6)
  expect places(tab, [2, 3]) == pinned and not has_no_room(tab, 2) and not has_no_room(tab, 3)
}

test "pins that are older than the lead's own give way to it, and no word is lost" {
  set_time_limit(120s)
  tab = open_tab("/")
  for story in reverse 1..=8 { tab.click(css("[data-story='{story}'] .tack")) }
  turn_headlines(tab, 11)
  expect begins_in_front(tab, 1)
  check_sample_words(tab)
}

test "after a pin has given way, another moves nothing, and both hold through reshuffles" {
  set_time_limit(120s)
  tab = open_tab("/")
  tab.click(pin_husband)
  turn_headlines(tab, 11)
  expect begins_in_front(tab, 1) and not has_no_room(tab, 2)

  all = List.filled_by(8, i => i + 1)
  other = all[2..].first_where(story => begins_in_front(tab, story)) else panic("none in front")
  (before, held) = (places(tab, all), places(tab, [2, other]))
  tab.click(css("[data-story='{other}'] .tack"))
  expect places(tab, all) == before
  for _ in 0..3 {
    tab.click("Reshuffle")
    expect places(tab, [2, other]) == held and begins_in_front(tab, 1)
  }
}

test "a story whose pin gave way stays put when the pin that it gave way to comes out" {
  set_time_limit(120s)
  tab = open_tab("/")
  tab.click(pin_husband)
  tab.click(pin_cake)
  turn_headlines(tab, 7)
  cake = place_of(tab, 3)
  expect not has_no_room(tab, 3)
  tab.click(pin_husband)
  tab.click("Reshuffle")
  expect place_of(tab, 3) == cake
}

test "a pinned story that's been emptied isn't said to have no room" {
  set_time_limit(120s)
  tab = open_tab("/")
  tab.click("Pin Cat Not Consulted")
  tab.click("Edit Cat Not Consulted")
  tab.type("Headline", "")
  tab.type("Story", "")
  tab.click("All stories")
  expect tab.has_text(css("#story-5"), "Not printed until") and not has_no_room(tab, 5)
}

fn corner_of(tab: BrowserTab, story: Int) -> (Int, Int) {
  numbers = place_of(tab, story).replace("translate(", "").replace(")", "").words().list()
  [x, y] = numbers.filter_map(number => number.to_int()) else panic("that isn't a place")
  (x, y)
}

test "a pinned story that an older one has grown into moves aside, and not across the page" {
  set_time_limit(120s)
  tab = open_tab("/")
  (pinned, (x, y)) = (places(tab, [2, 3]), corner_of(tab, 3))
  tab.click(pin_husband)
  tab.click(pin_cake)
  turn_headlines(tab, 5)

  // A column and its gutter are 391 wide.
  (new_x, new_y) = corner_of(tab, 3)
  expect (new_x - x).abs() <= 391 and (new_y - y).abs() <= 200
  expect tab.count(css(".story-3")) == 1 and not has_no_room(tab, 2) and not has_no_room(tab, 3)
  turn_headlines(tab, 6)
  expect places(tab, [2, 3]) == pinned
}

test "a pinned lead narrows to keep its corner" {
  set_time_limit(120s)
  tab = open_tab("/")
  tab.click("Pin Cat Not Consulted")
  tab.click("Pin Margaret Retires at Last")
  match each(5, 8, 0) {
    0 => set_loudness(tab, 1, "8")
    stop => turn_headlines(tab, stop)
  }

  // The first row begins from 436 to 459 down, and the second at least 30 below that.
  (x, y) = corner_of(tab, 1)
  expect x == 90 and y < 460 and begins_in_front(tab, 1) and tab.count(css(".story-1")) == 1
  expect not has_no_room(tab, 1) and not has_no_room(tab, 5)
}
