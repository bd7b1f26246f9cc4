import test_tabs { BrowserTab, css, open_tab }
import ../helpers { box_9, choose, find_marks, folders, open_at }

with test_tabs

test "a proposal comes with its reasons" {
  tab = open_at(3)
  expect tab.texts(css("#verdict")) == ["Yes, going by the marks."]
  expect tab.texts(css(".clues li")) == [
    "For The reference changes",
    "For The counter starts at 1",
    "For The scan before is a last sheet",
    "For It has a heading",
    "For The scan before closes with a seal",
  ]
  expect tab.texts(css(".particulars")) == ["ENG/87/114-A · Scan 3"]

  tab.click("Previous scan")
  expect tab.texts(css("#verdict")) == ["No, going by the marks."]
  expect tab.texts(css(".clues li"))
    == ["Against The counter follows on", "Against The reference is the same"]
  expect tab.texts(css(".particulars")) == ["ENG/87/114 · 12 Mar 1987 · Scans 1–2"]
}

test "later marks dispute a confirmed boundary, and move it only once it's handed back" {
  tab = open_at(6)
  tab.click("Begins here")
  find_marks(tab, [5, 6])
  expect folders(tab)[3] == "2: 5"
  expect tab.is_visible("The marks point the other way. Your ruling stands.")

  tab.click("Follow marks")
  expect folders(tab).size == 4
}

test "a confirmed document keeps its scans when its marks go, and when others come" {
  tab = open_at(3)
  tab.click("Confirm document 1.1")
  for scan in [2, 3, 4] {
    tab.click("Open scan {scan}")
    while tab.count(css(".marks li")) > 0 { tab.click("Remove mark 1") }
  }

  expect folders(tab)[..2] == ["1: 1 2", "2: 3"]
  tab.click("Confirm document 3")
  find_marks(tab, [5, 11, 16])
  tab.reload()
  expect folders(tab).size == 3

  tab.click("Reopen document 3")
  expect folders(tab)[..4] == ["1: 1 2", "2: 3", "3: 4", "4: 5 6 7 8 9 10"]
}

test "reopening a document leaves its confirmed neighbor confirmed" {
  tab = open_at(3)
  tab.click("Confirm document 1.1")
  tab.click("Open scan 1")
  tab.click("Confirm document 1")
  tab.click("Reopen document 1")
  expect tab.texts(css(".standing")) == ["Proposed", "Confirmed", "Proposed", "Proposed"]
  expect tab.texts(css(".folder.confirmed h3 b")) == ["1.1"]
}

fn click_at_scan(tab: BrowserTab, scan: Int, button: Str) {
  tab.click("Open scan {scan}")
  tab.click(button)
}

test "a confirmed beginning stays when the scan before it is returned to the run" {
  tab = open_tab("/")
  choose(tab, box_9)
  tab.click("Set aside")
  find_marks(tab, [3])
  click_at_scan(tab, 2, "Confirm document 1")
  click_at_scan(tab, 1, "Return to the run")
  expect folders(tab)[..2] == ["1: 1", "2: 2"] and tab.texts(css(".standing"))[1] == "Confirmed"
}

test "a confirmed end stays when the scan after it is returned to the run" {
  tab = open_at(11)
  tab.click("Begins here")
  click_at_scan(tab, 10, "Set aside")
  click_at_scan(tab, 5, "Confirm document 2")
  click_at_scan(tab, 10, "Return to the run")
  expect folders(tab)[3..5] == ["2: 5 6 7 8 9", "3: 10"]
  expect tab.texts(css(".standing"))[3] == "Confirmed"
}

test "a scan that left a confirmed document goes back into it, even after Confirm all" {
  tab = open_at(1)
  tab.click("Confirm document 1")
  scan = each(1, 2)
  click_at_scan(tab, scan, "Set aside")
  tab.click("Divide")
  tab.click("Confirm all")
  click_at_scan(tab, scan, "Return to the run")
  expect folders(tab)[0] == "1: 1 2" and tab.texts(css("#progress")) == ["4 of 4 confirmed"]
}

test "a document with nothing of its own to hand back to the marks can't be reopened" {
  tab = open_tab("/")
  tab.click("Divide")
  tab.click("Confirm all")
  expect ["1", "1.1", "1.2", "2"].map(number => tab.is_visible("Reopen document {number}"))
    == [true, false, false, true]
}
