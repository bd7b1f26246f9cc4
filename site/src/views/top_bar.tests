import test_tabs { css }
import ../helpers {
  box_14, box_9, choose, find_all, folders, open_at, pick, position, start_over, tags,
}

with test_tabs

test "each box keeps its own work, and Undo doesn't cross between them" {
  tab = open_at(23)
  pick(tab, "1 July 1987")
  choose(tab, box_9)
  expect position(tab) == "Scan 1 of 15" and tab.is_disabled("Undo")
  expect tags(tab).is_empty()

  choose(tab, box_14)
  tab.click("Open scan 23")
  expect tags(tab) == ["DATE"]
}

test "starting over asks first, and can be undone" {
  tab = open_at(23)
  pick(tab, "1 July 1987")
  choose(tab, "Start this box over…")
  tab.click("Cancel")
  expect tags(tab) == ["DATE"]

  start_over(tab)
  expect tags(tab).is_empty()
  tab.click("Undo")
  expect tags(tab) == ["DATE"]
}

test "the second box, with its nested attachment, its repeats and its lookalike permits" {
  tab = open_at(1)
  choose(tab, box_9)
  tab.click("Open scan 5")
  pick(tab, "Sheet ? of 3")
  tab.type("Text of mark 1", "Sheet 2 of 3")
  find_all(tab)
  expect folders(tab)
    == ["1: 1", "2: 2", "2.1: 3 4 5", "2.1.1: 6", "3: 7 8 9 10", "4: 11", "5: 12", "6: 13 14 15"]
  expect tab.texts(css(".findings span")) == [
    "Sheet 1 is absent.",
    "No attachment matches “Enc. Conditions of grant”.",
    "The sheets were scanned out of order.",
    "Scan 9 duplicates scan 7.",
    "Scan 10 duplicates scan 8.",
    "2 of sheets 2–4 are absent.",
  ]

  tab.click("Contents")
  expect tab.texts(css(".totals dd")) == ["15", "8", "2", "3", "2", "0"]
}
