import test_tabs { css, open_tab }
import ../helpers { find_marks, folders, open_at, pick }

with test_tabs

test "a proposal comes with its reasons" {
  tab = open_at(3)
  expect tab.texts(css("#verdict")) == ["Yes, going by the marks."]
  expect tab.texts(css(".clues li")) == [
    "For The reference changes",
    "For The counter starts at 1",
    "For The scan before is a last sheet",
    "For It has a heading",
    "For The scan before closes with a seal",
  ]
  expect tab.texts(css(".particulars")) == ["ENG/87/114-A · Scan 3"]

  tab.click("Previous scan")
  expect tab.texts(css("#verdict")) == ["No, going by the marks."]
  expect tab.texts(css(".clues li"))
    == ["Against The counter follows on", "Against The reference is the same"]
  expect tab.texts(css(".particulars")) == ["ENG/87/114 · 12 Mar 1987 · Scans 1–2"]
}

test "later marks dispute a confirmed boundary, and move it only once it's handed back" {
  tab = open_at(6)
  tab.click("Begins here")
  find_marks(tab, [5, 6])
  expect folders(tab)[3] == "2: 5"
  expect tab.is_visible("The marks point the other way. Your ruling stands.")

  tab.click("Follow marks")
  expect folders(tab).size == 4
}

test "a confirmed document keeps its scans when its marks go, and when others come" {
  tab = open_at(3)
  tab.click("Confirm document 1.1")
  for scan in [2, 3, 4] {
    tab.click("Open scan {scan}")
    while tab.count(css(".marks li")) > 0 { tab.click("Remove mark 1") }
  }

  expect folders(tab)[..2] == ["1: 1 2", "2: 3"]
  tab.click("Confirm document 3")
  find_marks(tab, [5, 11, 16])
  tab.reload()
  expect folders(tab).size == 3

  tab.click("Reopen document 3")
  expect folders(tab)[..4] == ["1: 1 2", "2: 3", "3: 4", "4: 5 6 7 8 9 10"]
}

test "reopening a document leaves its confirmed neighbor confirmed" {
  tab = open_at(3)
  tab.click("Confirm document 1.1")
  tab.click("Open scan 1")
  tab.click("Confirm document 1")
  tab.click("Reopen document 1")
  expect tab.texts(css(".standing")) == ["Proposed", "Confirmed", "Proposed", "Proposed"]
}
