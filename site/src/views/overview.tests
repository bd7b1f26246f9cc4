import test_tabs { css, open_tab }
import ../helpers { box_9, choose, find_all, folders, open_at, pick }

with test_tabs

test "typed marks divide most of the box" {
  tab = open_tab("/")
  find_all(tab)
  expect folders(tab) == [
    "1: 1 2", "1.1: 3", "1.2: 4", "2: 5 6 7 8 9", "3: 10", "4: 11", "5: 12 13 14 15", "6: 16",
    "7: 17", "8: 18 19", "4.1: 20 21 22", "9: 23", "10: 24",
  ]
  expect tab.texts(css(".indented h3 b")) == ["1.1", "1.2"]
  expect tab.texts(css("#progress")) == ["0 of 13 confirmed"]
}

test "a cut and a join are confirmed, so marks that come later leave them" {
  tab = open_tab("/")
  tab.click("Divide")
  tab.click("Cut before scan 7")
  tab.click("Join scan 4 to the document before")
  find_all(tab)
  expect folders(tab)[..4] == ["1: 1 2", "1.1: 3 4", "2: 5 6", "3: 7 8 9"]
}

test "everything can be confirmed, and unconfirmed again, in one step" {
  tab = open_tab("/")
  tab.click("Divide")
  tab.click("Confirm all")
  expect tab.texts(css("#progress")) == ["4 of 4 confirmed"] and tab.is_disabled("Confirm all")
  tab.click("Undo")
  expect tab.texts(css("#progress")) == ["0 of 4 confirmed"]
  expect ["value", "max"].map(name => tab.attribute(css("progress"), name) else "") == ["0", "4"]
}

test "a thumbnail opens its scan for marking" {
  tab = open_tab("/")
  tab.click("Divide")
  tab.click("Open scan 11")
  expect tab.has_text(css("#scan"), "MEMORANDUM")
}

test "the second box, with its nested attachment, its repeats and its lookalike permits" {
  tab = open_at(1)
  choose(tab, box_9)
  tab.click("Open scan 5")
  pick(tab, "Sheet ? of 3")
  tab.type("Text of mark 1", "Sheet 2 of 3")
  find_all(tab)
  expect folders(tab)
    == ["1: 1", "2: 2", "2.1: 3 4 5", "2.1.1: 6", "3: 7 8 9 10", "4: 11", "5: 12", "6: 13 14 15"]
  expect tab.texts(css(".findings span")) == [
    "Sheet 1 is absent.",
    "No attachment matches “Enc. Conditions of grant”.",
    "The sheets were scanned out of order.",
    "Scan 9 duplicates scan 7.",
    "Scan 10 duplicates scan 8.",
    "2 of sheets 2–4 are absent.",
  ]

  tab.click("Contents")
  expect tab.texts(css(".totals dd")) == ["15", "8", "2", "3", "2", "0"]
}
