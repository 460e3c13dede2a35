import test_tabs { css, open_tab }
import ./testing/controls { choose_from_menu, turn_columns, turn_headlines, turn_period }

test "the first visit shows a finished front page" with test_tabs {
  tab = open_tab("/")
  expect tab.count(css(".sheet")) == 1
  expect tab.texts(css(".nameplate text")) == ["The Hartley Herald"]
  expect tab.texts(css(".story-1 .as-headline")).join(" ") == "Margaret Retires at Last"
  expect tab.count(css(".piece")) == 8
  expect tab.has_text(css(".sheet"), "The Weather")
}

test "a printout has the pages and none of the controls" with test_tabs {
  set_time_limit(120s)
  tab = open_tab("/")
  turn_headlines(tab, 11)
  expect tab.is_visible("Reshuffle") and tab.is_visible("Print") and tab.is_visible("Write a story")
  tab.set_printing(true)
  expect not (tab.is_visible("Reshuffle")
    or tab.is_visible("Print")
    or tab.is_visible("Write a story"))
  expect tab.is_visible(css(".page-1")) and tab.is_visible(css(".page-2"))
}

test "on a phone the paper fills the width, and nothing runs off the side" with test_tabs {
  set_time_limit(120s)
  tab = open_tab("/")
  tab.resize(390, 844)
  expect tab.bounding_box(css(".sheet")).width > 350.0
  expect not tab.overflows_horizontally(css("html"))
}

test "the paper can still be made in a browser that can't save it" with test_tabs {
  tab = open_tab("/")
  tab.set_storage_full(true)
  turn_period(tab, :victorian)
  turn_columns(tab, 3)
  expect tab.is_visible("Victorian") and tab.is_visible("3 across")
}

test "clicking and typing at random breaks nothing" with test_tabs {
  set_time_limit(300s)
  open_tab("/").run_random_steps(60)
}

// print.css makes the sheet white unless the newsroom has this class.
test "printing the newsprint's color isn't a change to undo, and lasts until a reload"
    with test_tabs {
  tab = open_tab("/")
  expect tab.count(css(".newsroom.prints-tint")) == 0
  choose_from_menu(tab, "Print the newsprint’s color too")
  expect tab.count(css(".newsroom.prints-tint")) == 1 and tab.is_disabled("Undo")
  tab.reload()
  expect tab.count(css(".newsroom.prints-tint")) == 0
}
