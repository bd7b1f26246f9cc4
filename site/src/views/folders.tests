import test_tabs { css, open_tab }
import ../helpers { find_marks, folders, open_at, pick, pile }

with test_tabs

test "the example is divided, and the rest of the box runs on" {
  tab = open_tab("/")
  expect folders(tab)
    == ["1: 1 2", "1.1: 3", "1.2: 4", "2: 5 6 7 8 9 10 11 12 13 14 15 16 17 18 19 20 21 22 23 24"]
  expect tab.texts(css(".folder h3")) == [
    "1 FLOOD DAMAGE AT PUMP HOUSE 3",
    "1.1 ANNEX A: SCHEDULE OF REPAIRS",
    "1.2 ANNEX B: SITE PLAN",
    "2 Untitled",
  ]
  expect pile(tab).is_empty()
}

test "a mark divides the run at once, and removing it undoes that" {
  tab = open_at(23)
  pick(tab, "ORDER OF THE DIRECTOR GENERAL")
  expect folders(tab).last() == "3: 23 24"
  tab.click("Remove mark 1")
  expect folders(tab).size == 4
}

test "a duplicate is flagged, and an absent sheet has its place in the folder" {
  tab = open_tab("/")
  find_marks(tab, [5, 6, 7, 9, 8])
  pick(tab, "Page ? of 5")
  tab.type("Text of mark 2", "4 of 5")
  expect tab.texts(css("[aria-label='Document 2'] :is(.caption, .flag, .absent)"))
    == ["5", "6", "7", "same as 6", "Sheet 3 absent", "8", "9"]
}

test "a scan isn't flagged as a duplicate without its reference" {
  tab = open_at(6)
  tab.click("Find typed marks")
  tab.click("Next scan")
  pick(tab, "Page 2 of 5")
  expect tab.texts(css(".flag")).is_empty()
  pick(tab, "Ref: INS/87/031")
  expect tab.texts(css(".flag")) == ["same as 6"]
}

test "each thumbnail shows its own scan's marks" {
  tab = open_tab("/")
  expect [1, 3, 5].map(scan => tab.count(css("#thumbnail-{scan - 1} .highlight"))) == [5, 3, 0]
}

test "a folder says when its marks nearly divide it" {
  tab = open_at(2)
  pick(tab, "Yours faithfully,")
  tab.click("Remove mark 1")
  expect tab.texts(css(".standing"))[0] == "Close call"
  expect tab.texts(css("#verdict")) == ["No, but it's a close call."]
}
