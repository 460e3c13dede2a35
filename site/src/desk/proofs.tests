import test_tabs { css, open_tab }

with test_tabs

test "as the browser draws it, each story's type stays under the place that opens it" {
  set_time_limit(120s)
  tab = open_tab("/")
  tab.set_reduced_motion(true)
  tab.type("Period", each("0", "3"))
  for story in 1..=8 {
    handle = tab.bounding_box(css("[data-story='{story}']"))
    lines = tab.bounding_boxes(css(".story-{story} text"))
    expect lines.size > 2
    for line in lines {
      // An italic letter may lean a little way out of its line.
      expect handle.x - 4.0 <= line.x and line.x + line.width <= handle.x + handle.width + 4.0
      expect handle.y < line.y + line.height / 2.0 < handle.y + handle.height
    }
  }
}

test "the masthead opens its form, and Whole page fits the sheet in the window" {
  set_time_limit(120s)
  tab = open_tab("/")
  tab.resize(1440, 900)
  tab.click(css(".handle:not([data-story]) .opener"))
  expect tab.value("Name of the paper") == "The Hartley Herald"
  expect tab.bounding_box(css(".sheet")).height > 900.0
  tab.click("Whole page")
  sheet = tab.bounding_box(css(".sheet"))
  expect sheet.y + sheet.height <= 900.0
}
