// Tests what counts as one step of Undo.
import test_tabs { open_tab }

with test_tabs

test "Undo brings back a story that was typed over on a later visit" {
  tab = open_tab("/")
  tab.click("Write a story")
  tab.paste("Story", "An hour of work.")
  tab.click("All stories")
  tab.click("Edit Untitled story")
  tab.type("Story", "x")
  tab.click("Undo")
  expect tab.value("Story") == "An hour of work."
}

test "each visit to a field is one step to undo, and to redo" {
  set_time_limit(120s)
  (panel, field) = each(
    ("Stories", "Headline"),
    ("Stories", "Subheading"),
    ("Stories", "Byline"),
    ("Stories", "Story"),
    ("Stories", "Caption"),
    ("Masthead", "Name of the paper"),
    ("Masthead", "Motto"),
    ("Masthead", "Place"),
    ("Masthead", "Date"),
  )

  tab = open_tab("/")
  tab.click("Edit Giant Cake Crosses Town Under Escort")
  tab.click(panel)
  versions = [tab.value(field), "Aa", "Bb"]
  for text in versions[1..] {
    tab.type(field, text)
    tab.focus("Print")
  }

  for (button, version) in [("Undo", 1), ("Undo", 0), ("Redo", 1), ("Redo", 2)] {
    tab.click(button)
    expect tab.value(field) == versions[version]
  }
}

test "Undo takes back the last 100 changes" {
  set_time_limit(120s)
  (tab, pin) = (open_tab("/"), "Pin Cat Not Consulted")
  for _ in 0..101 { tab.click(pin) }
  for _ in 0..100 {
    expect tab.is_enabled("Undo")
    tab.click("Undo")
  }

  expect tab.is_disabled("Undo") and tab.attribute(pin, "aria-pressed") == "true"
}
