import test_tabs { BrowserTab, css, open_tab }
import ../press/paper { Era }
import ../testing/controls { open_paper, pick, turn_period }
import ../testing/papers { short_paper }
import ../testing/reading { greeting_words, places, sample_ids, times_printed }

with test_tabs

const bring_back = "Bring back all that’s struck out"

test "what's struck out stays out, after a reload, reshuffles and a turn of the period" {
  set_time_limit(120s)
  (tab, all) = (open_tab("/"), sample_ids)
  before = places(tab, all)
  pick(tab, "The Marvel Six", "Strike out")
  expect times_printed(tab, "The Marvel Six") == 0 and places(tab, all) == before
  expect tab.count(css(".filler:has(text)")) == 7
  tab.click("Undo")
  expect times_printed(tab, "The Marvel Six") == 1

  pick(tab, "The Marvel Six", "Strike out")
  tab.reload()
  for _ in 0..20 {
    expect times_printed(tab, "The Marvel Six") == 0
    tab.click("Reshuffle")
  }

  for era in [Era.tabloid, :jazz_age] {
    turn_period(tab, era)
    expect times_printed(tab, "The Marvel Six") == 0
  }

  tab.click("Greetings")
  expect tab.is_visible("Struck out: The Marvel Six")
  tab.click(bring_back)
  expect times_printed(tab, "The Marvel Six") == 1 and tab.is_disabled(bring_back)
}

test "Make it ours opens a greeting with the same words, and is one step to undo" {
  set_time_limit(120s)
  tab = open_tab("/")
  words = [
    "Own a Wireless!",
    "Hear an orchestra without having to feed it.",
    "Easy terms at Bixby’s",
  ]
  pick(tab, "The Marvel Six", "Strike out")
  pick(tab, words[0], "Make it ours")
  expect tab.is_focused("Title") and tab.attribute("Emblem: radio", "aria-pressed") == "true"
  for i, field in ["Title", "Message", "Signature"] {
    expect tab.value(field) == words[i] and times_printed(tab, words[i]) == 1
  }

  expect greeting_words(tab, 1) == words.join(" ")
  tab.click("Undo")
  expect tab.count(css(".greeting")) == 0 and times_printed(tab, words[0]) == 1
  expect tab.is_visible("Struck out: The Marvel Six")
}

test "the keyboard reaches both offers, and they aren't printed" {
  set_time_limit(120s)
  tab = open_tab("/")
  tab.focus("The Weather")
  tab.press("tab")
  expect tab.is_focused("Own a Wireless!")
  tab.press("enter")
  expect tab.is_focused("Strike out")
  tab.press("enter")
  expect times_printed(tab, "Own a Wireless!") == 0

  tab.focus("Barber")
  for key in ["enter", "down", "enter"] { tab.press(key) }
  expect tab.is_focused("Title") and tab.value("Title") == "Barber"
  expect tab.is_visible(css(".offer[aria-label='The Weather']"))
  tab.set_printing(true)
  expect not tab.is_visible(css(".offer[aria-label='The Weather']"))
}

test "striking out the weather switches it off, and either control brings it back" {
  set_time_limit(120s)
  tab = open_tab("/")
  tab.click("Greetings")
  pick(tab, "The Weather", "Strike out")
  expect not tab.is_checked("Weather") and times_printed(tab, "The Weather") == 0
  tab.click(each("Weather", bring_back))
  expect tab.is_checked("Weather") and times_printed(tab, "The Weather") == 1
  expect tab.is_disabled(bring_back)
}

test "bringing back what's struck out leaves the weather switched off, and keeps a greeting" {
  set_time_limit(120s)
  tab = open_tab("/")
  tab.click("Greetings")
  tab.click("Weather")
  pick(tab, "Own a Wireless!", "Make it ours")
  tab.click("All greetings")
  tab.click(bring_back)
  expect tab.is_disabled(bring_back) and not tab.has_text(css(".choices"), "Struck out:")
  expect not tab.is_checked("Weather") and times_printed(tab, "The Weather") == 0
  expect greeting_words(tab, 1).starts_with("Own a Wireless!")
}

test "the switches leave just the stories' words, and move none of them" {
  set_time_limit(120s)
  (tab, all) = (open_paper(short_paper()), [4, 5, 6, 7, 8])
  before = places(tab, all)
  tab.click("Greetings")
  expect times_printed(tab, "High 55°F, low 44°F") == 1
  tab.click("°C")
  expect times_printed(tab, "High 13°C, low 7°C") == 1
  for (typed, shown) in [
    ("", "Signed by Those Present"),
    ("Sign Here for Margaret", "Sign Here for Margaret"),
  ] {
    tab.type("Title of the guest book", typed)
    expect times_printed(tab, "{shown} Readers are invited") == 1
  }

  for (switch, words) in [
    ("Guest book", "Sign Here"), ("Weather", "The Weather"), ("Advertisements", "Barber"),
  ] {
    expect times_printed(tab, words) == 1
    tab.click(switch)
    expect times_printed(tab, words) == 0 and places(tab, all) == before
    texts = tab.texts(css(".filler:has(text)"))
    expect Set.of(texts).size == texts.size
  }

  for is_printing in [false, true] {
    tab.set_printing(is_printing)
    expect tab.count(css(".sheet text")) == tab.count(css(".masthead text, .piece text"))
    expect tab.count(css(".ornament")) == tab.count(css(".filler"))
    expect tab.is_visible(css(".ornament"))
  }
}

test "a choice moves nothing, even just after a pin was put in or taken out" {
  set_time_limit(120s)
  (tab, all) = (open_tab("/"), sample_ids)
  before = places(tab, all)
  tab.click("Pin Giant Cake Crosses Town Under Escort")
  pick(tab, "Barber", "Strike out")
  tab.click("Greetings")
  for control in ["°C", "Weather", "Guest book", bring_back, "Advertisements"] {
    tab.click(control)
  }

  expect places(tab, all) == before
}
