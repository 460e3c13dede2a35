import test_tabs { css, open_tab }
import ../press/paper { Era }
import ../testing/controls { turn_columns, turn_headlines, turn_period }
import ../testing/reading { headline_size, places, printed }

with test_tabs

test "turning up the headlines makes the lead shout, and keeps the rest in order" {
  set_time_limit(120s)
  tab = open_tab("/")
  var lead_sizes = List<Int>()
  for stop in [1, 6, 11] {
    turn_headlines(tab, stop)
    sizes = [1, 2, 3, 4, 5, 6, 7].map(story => headline_size(tab, story))
    expect sizes == sizes.sorted().reversed()
    expect printed(tab, 1, "headline") == "Margaret Retires at Last"
    lead_sizes.push(sizes[0])
  }

  expect lead_sizes[0] < 90 < lead_sizes[1] < 200 < lead_sizes[2]
  expect tab.is_visible("Sensational") and tab.has_text(css(".flash"), "EXTRA!")
}

test "the period and the columns follow their dials, and outlast a reload" {
  tab = open_tab("/")
  turn_period(tab, :victorian)
  turn_columns(tab, 3)
  tab.reload()
  expect tab.is_visible("Victorian") and tab.has_text(css(".era-victorian .dateline"), "One Penny")
  expect tab.is_visible("3 across")

  // One of three columns is 617 wide, and justified lines fill it.
  expect tab.count(css(".as-text[textLength='617']")) > 10
}

test "a dial follows a drag, and stays put once it's let go" {
  set_time_limit(120s)
  tab = open_tab("/")
  dial = css(".loudness svg")
  tab.point_at(dial, -60.0, 60.0)
  tab.pointer_down()
  expect tab.is_visible("Sober")
  tab.point_at(dial, 60.0, 60.0)
  tab.pointer_up()
  tab.point_at(dial, 0.0, -80.0)
  expect tab.is_visible("Sensational")

  tab.click("Undo")
  expect tab.is_visible("Lively") and tab.is_disabled("Undo")
}

test "reshuffling moves the stories, and Undo and Redo go between the layouts" {
  set_time_limit(120s)
  tab = open_tab("/")
  stories = [1, 2, 3, 4, 5, 6, 7]
  first = places(tab, stories)
  tab.click("Reshuffle")
  second = places(tab, stories)
  expect second != first
  tab.click("Undo")
  expect places(tab, stories) == first
  tab.click("Redo")
  expect places(tab, stories) == second
}

test "a change in one tab shows in another, whose Undo can't erase it" {
  (one, other) = (open_tab("/"), open_tab("/"))
  turn_period(one, :victorian)
  turn_columns(other, 3)
  expect one.is_visible("3 across") and other.is_visible("Victorian")
  expect one.is_disabled("Undo")
}

test "a right click doesn't turn a dial" {
  set_time_limit(120s)
  (tab, dial) = (open_tab("/"), css(".loudness svg"))
  tab.point_at(dial, -60.0, 60.0)
  tab.right_click(dial)
  expect tab.is_visible("Lively") and tab.is_disabled("Undo")
  tab.pointer_down()
  tab.pointer_up()
  expect tab.is_visible("Sober")
}

test "the masthead's corner follows Headlines, and is colored and in the loud face from 8" {
  tab = open_tab("/")
  for (stop, words) in [
    (3, "Morning Edition"), (4, "Souvenir Edition"), (7, "Souvenir Edition"),
    (8, "EXTRA!"), (9, "EXTRA!"), (10, "EXTRA! EXTRA!"),
  ] {
    turn_headlines(tab, stop)
    expect tab.texts(css(".flash text")).join(" ") == words
    expect (tab.count(css(".is-loud .flash")) > 0) == (stop >= 8)
    expect (tab.count(css(".flash .poster")) > 0) == (stop >= 8)
  }
}

test "each period has its price" {
  tab = open_tab("/")
  for i, price in ["One Penny", "Two Cents", "Five Cents", "Only 20p", "Priceless"] {
    turn_period(tab, Era.all[i])
    expect tab.texts(css(".dateline text")).last() == price
  }
}
