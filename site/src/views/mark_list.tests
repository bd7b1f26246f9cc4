import test_tabs { css, wait }
import ../helpers { find_marks, open_at, pick, tags }

with test_tabs

test "a blotted counter asks to be corrected, and the typing is undone in one step" {
  tab = open_at(8)
  pick(tab, "Page ? of 5")
  expect tab.texts(css(".marks small")) == ["A blot hides the “?”. Look closely, and type it in."]
  tab.type("Text of mark 1", "Page 4 of 5")
  expect tab.texts(css(".marks small, #meaning")) == ["Read as sheet 4 of 5"]

  tab.click("Undo")
  expect tab.value("Text of mark 1") == "Page ? of 5"
  tab.click("Redo")
  tab.reload()
  expect tab.value("Text of mark 1") == "Page 4 of 5"
}

test "a second mark of a kind supersedes the first, until it's changed or removed" {
  tab = open_at(5)
  pick(tab, "24 March 1987")
  pick(tab, "RECEIVED 26 MAR 1987")
  tab.type("Kind of mark 2", "Date")
  expect tab.texts(css(".marks small"))[0] == "Not used, since a later mark is of the same kind."
  expect tab.count(css("#scan .unused")) == 1
  tab.click("Remove mark 2")
  expect tags(tab) == ["DATE"] and tab.count(css("#scan .unused")) == 0
}

test "typed marks are found once" {
  tab = open_at(5)
  tab.click("Find typed marks")
  expect tab.is_visible("Found 4 marks. Handwriting, blots and seals need your eyes.")
  tab.click("Find typed marks")
  expect tags(tab) == ["REFERENCE", "DATE", "HEADING", "COUNTER"]
  tab.click("Undo")
  expect tags(tab).is_empty() and tab.is_disabled("Undo")
}

test "selecting a mark doesn't move the rows" {
  tab = open_at(1)
  before = tab.bounding_box("Remove mark 5")
  tab.focus("Text of mark 1")
  expect tab.texts(css("#meaning")) == ["Read as ENG/87/114"]
  expect tab.bounding_box("Remove mark 5") == before
}

test "picking a line again keeps the kind that she gave it" {
  tab = open_at(5)
  pick(tab, "RECEIVED 26 MAR 1987")
  tab.type("Kind of mark 1", "Date")
  pick(tab, "RECEIVED 26 MAR 1987")
  expect tags(tab) == ["DATE"]
}

test "only the newest notice of what was found shows, and it goes by itself" {
  tab = open_at(11)
  find_marks(tab, [11, 12, 13])
  expect tab.count(css(".toast")) == 1 and tab.has_text(css(".toast"), "Found 2 marks.")
  tab.click("Find typed marks")
  expect tab.count(css(".toast")) == 1 and tab.has_text(css(".toast"), "Found nothing more.")
  wait(6s)
  expect tab.count(css(".toast")) == 0
}
