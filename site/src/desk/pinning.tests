import test_tabs { css, open_tab }
import ../reading { place_of, places }

with test_tabs

const others = [1, 2, 4, 5, 6, 7, 8]
const pin_cake = "Pin Giant Cake Crosses Town Under Escort"

test "a pinned story stays where it is while the rest are reshuffled" {
  set_time_limit(120s)
  tab = open_tab("/")
  (cake, before) = (place_of(tab, 3), places(tab, others))
  tab.click(pin_cake)
  expect tab.attribute(pin_cake, "aria-pressed") == "true"
  expect place_of(tab, 3) == cake and places(tab, others) == before

  for _ in 0..3 {
    previous = places(tab, others)
    tab.click("Reshuffle")
    expect place_of(tab, 3) == cake and places(tab, others) != previous
  }

  tab.reload()
  expect place_of(tab, 3) == cake
}

test "taking a pin out moves nothing, and lets the story go at the next shuffles" {
  set_time_limit(120s)
  tab = open_tab("/")
  tab.click(pin_cake)
  tab.click("Reshuffle")
  (cake, before) = (place_of(tab, 3), places(tab, others))
  tab.click(pin_cake)
  expect places(tab, others) == before

  var seen = Set.of([cake])
  for _ in 0..4 {
    tab.click("Reshuffle")
    seen.add(place_of(tab, 3))
  }

  expect seen.size > 1
}

test "a story can be pinned and opened from the page itself" {
  tab = open_tab("/")
  tab.click(css("[data-story='3'] .tack"))
  expect tab.attribute(pin_cake, "aria-pressed") == "true"
  tab.click(css("[data-story='5'] .opener"))
  expect tab.value("Headline") == "Cat Not Consulted"
}

test "a deleted story's pin doesn't pass to the next one written" {
  tab = open_tab("/")
  tab.click("Pin A Letter to the Editor")
  tab.click("Edit A Letter to the Editor")
  tab.click("Delete")
  tab.click("Write a story")
  tab.click("All stories")
  expect tab.attribute("Pin Untitled story", "aria-pressed") == "false"
  expect tab.is_disabled("Pin Untitled story")
}

test "with everything pinned, Reshuffle says so, and a pin that's crowded out says so too" {
  set_time_limit(120s)
  tab = open_tab("/")
  for story in 1..=8 { tab.click(css("[data-story='{story}'] .tack")) }
  tab.click("Reshuffle")
  expect tab.is_visible("No other layout turned up, so only the fillers have changed.")
  expect not tab.has_text(css(".ranking"), "No room for its pin")
  tab.type("Headlines", "10")
  expect tab.has_text(css(".ranking"), "No room for its pin")
}
