import test_tabs { css, open_tab }
import ../sample
import ../testing/controls { choose_from_menu, turn_columns, turn_period }

with test_tabs

test "as the browser draws it, each story's type stays under the place that opens it" {
  set_time_limit(120s)
  tab = open_tab("/")
  tab.set_reduced_motion(true)
  turn_period(tab, each(:victorian, :tabloid))
  for story in 1..=8 {
    handle = tab.bounding_box(css("[data-story='{story}']"))
    lines = tab.bounding_boxes(css(".story-{story} text"))
    expect lines.size > 2
    for line in lines {
      // An italic letter may lean a little way out of its line.
      expect handle.x - 4.0 <= line.x and line.x + line.width <= handle.x + handle.width + 4.0
      expect handle.y < line.y + line.height / 2.0 < handle.y + handle.height
    }
  }
}

test "the masthead opens its form, and Whole page fits the sheet in the window" {
  set_time_limit(120s)
  tab = open_tab("/")
  tab.resize(1440, 900)
  tab.click(css(".handle:not([data-story]) .opener"))
  expect tab.value("Name of the paper") == "The Hartley Herald"
  expect tab.bounding_box(css(".sheet")).height > 900.0
  tab.click("Whole page")
  sheet = tab.bounding_box(css(".sheet"))
  expect sheet.y + sheet.height <= 900.0
}

test "as the browser draws it, the space beside a picture is plugged" {
  set_time_limit(120s)
  tab = open_tab("/")
  tab.set_reduced_motion(true)
  tab.resize(1440, 1400)
  tab.click("Edit Margaret Retires at Last")
  tab.type("Story", "")
  tab.paste("Story", sample.retirement().stories[0].body.lines()[0])
  tab.click("All stories")

  picture = tab.bounding_box(css(".story-1 image"))
  last_line = tab.bounding_boxes(css(".story-1 .as-text")).last() else panic("no text")
  expect picture.y + picture.height - last_line.y > 7.0 * last_line.height

  // Fillers run from just under the text to the foot of the picture.
  var bare_from = last_line.y + last_line.height
  for box in tab.bounding_boxes(css(".filler")).sorted_by(it => it.y) {
    is_under = box.x < last_line.x + 10.0 < box.x + box.width
    if is_under and (box.y - bare_from).abs() < last_line.height { bare_from = box.y + box.height }
  }

  expect bare_from > picture.y + picture.height
}

test "a click in the space that a story gave up doesn't open it" {
  set_time_limit(120s)
  tab = open_tab("/")
  tab.resize(1440, 1400)
  choose_from_menu(tab, "Start a blank paper")
  tab.click("Write a story")
  tab.paste("Headline", "Congratulations")
  tab.click("Engraving of a trophy")
  tab.click("All stories")
  turn_columns(tab, 2)

  (sheet, box) = (tab.bounding_box(css(".proof")), tab.bounding_box(css("[data-story='1']")))
  for (across, opens) in [(0.25, false), (0.75, true)] {
    (x, y) = (box.x + box.width * across, box.y + box.height * 0.8)
    tab.point_at(css(".proof"), x - sheet.x, y - sheet.y)
    tab.pointer_down()
    tab.pointer_up()
    expect tab.is_visible("All stories") == opens

    // The filler there has a menu, which would take the next click to close.
    expect tab.is_visible("Strike out") == not opens
    tab.press("escape")
  }
}
