import test_tabs { BrowserTab, css, open_tab }
import ../helpers { attach, file_in, folders, open_at, open_marked, open_text, pile, under_letter }

with test_tabs

test "a scan goes to the pile, into another document, and back to where it was" {
  tab = open_at(6)
  before = folders(tab)
  tab.click("Set aside")
  expect pile(tab) == ["6"] and folders(tab)[3].starts_with("2: 5 7 8")
  expect tab.is_visible("It's on the unplaced pile.")

  file_in(tab, "1.2 ANNEX B: SITE PLAN")
  expect pile(tab).is_empty() and folders(tab)[2] == "1.2: 4 6"
  expect tab.texts(css(".flag")) == ["filed here"]

  tab.click("Return to the run")
  expect folders(tab) == before
}

test "every scan can be set aside" {
  tab = open_tab("/")
  for scan in 1..=24 {
    tab.click("Open scan {scan}")
    tab.click("Set aside")
  }

  expect folders(tab).is_empty() and pile(tab).size == 24 and tab.is_disabled("File in")
}

test "the clerk can detach an attachment, put it under another, or leave it to the marks" {
  tab = open_at(4)
  expect tab.texts(css("#parent")) == ["Attached to 1 FLOOD DAMAGE AT PUMP HOUSE 3"]
  for (choice, folder) in [
    ("On its own", "2: 4"),
    ("Under 1.1 ANNEX A: SCHEDULE OF REPAIRS", "1.1.1: 4"),
    ("As the marks propose", "1.2: 4"),
  ] {
    attach(tab, choice)
    expect folders(tab)[2] == folder
  }
}

test "a note stays with its scan, even if it's left half typed" {
  tab = open_at(2)
  tab.type("Note", "Torn at the")
  tab.reload()
  expect tab.value("Note") == "Torn at the"
  tab.click("Next scan")
  expect tab.value("Note") == ""
}

test "a filed scan stays in its document when that one's first scan is set aside" {
  tab = open_at(24)
  file_in(tab, "1 FLOOD DAMAGE AT PUMP HOUSE 3")
  tab.click("Open scan 1")
  tab.click("Set aside")
  expect folders(tab)[0] == "1: 2 24" and pile(tab) == ["1"]
}

// Files scan 24 in the Order, whose only scan in the run is 23, and opens that one.
fn open_order_with_slip() -> BrowserTab {
  tab = open_marked(24)
  file_in(tab, "9 ORDER OF THE DIRECTOR GENERAL")
  tab.click("Open scan 23")
  tab
}

test "a filed scan stays in its document when the last of the others is filed elsewhere" {
  tab = open_order_with_slip()
  file_in(tab, "5 MINUTES OF THE BOARD")
  expect pile(tab).is_empty()
  expect folders(tab).has("5: 12 23 13 14 15") and folders(tab).last() == "9: 24"

  // Scan 23 is now only a guest in the Minutes, so it hands nothing on to them when it leaves.
  tab.click("Set aside")
  expect folders(tab).has("5: 12 13 14 15") and folders(tab).last() == "9: 24"
}

test "a filed scan stays in its document when the last of the others is set aside" {
  tab = open_order_with_slip()
  tab.click("Set aside")
  expect pile(tab) == ["23"] and folders(tab).last() == "9: 24"
  tab.click("Return to the run")
  expect pile(tab).is_empty() and folders(tab).last() == "9: 23 24"
}

test "a scan that's filed from earlier in the box doesn't stand for its document" {
  set_time_limit(60s)
  tab = open_marked(11)
  file_in(tab, "6 CONTRACT FOR WORKS")
  tab.click("Open scan 24")
  file_in(tab, "5 CONTRACT FOR WORKS")
  tab.click("Open scan 23")
  attach(tab, "Under 5 CONTRACT FOR WORKS")

  // The invoice that scan 11 mentions is the first attachment.
  expect folders(tab).has("5: 16 11 24") and folders(tab).last() == "5.2: 23"

  tab.click("Open scan 11")
  tab.click("Return to the run")
  expect folders(tab).has("6: 16 24") and folders(tab).last() == "6.1: 23"
}

test "a document stays where she last attached it when its first scan is returned" {
  set_time_limit(60s)
  (before, meanwhile, folder) = each(
    ("As the marks propose", under_letter, "1.3: 5 6 7 8 9"),
    (under_letter, "On its own", "2: 5 6 7 8 9"),
    (under_letter, "As the marks propose", "2: 5 6 7 8 9"),
  )
  tab = open_marked(5)
  attach(tab, before)
  tab.click("Set aside")
  tab.click("Next scan")
  attach(tab, meanwhile)
  tab.click("Previous scan")
  tab.click("Return to the run")
  expect folders(tab)[3] == folder
}

test "a first scan that's set aside and returned leaves nothing tied to the second" {
  tab = open_marked(10)
  file_in(tab, "4.1 INVOICE")
  tab.click("Open scan 20")
  attach(tab, "Under 5 CONTRACT FOR WORKS")
  tab.click("Set aside")
  tab.click("Return to the run")
  tab.click("Next scan")
  tab.click("Begins here")
  expect folders(tab)[9..11] == ["5.1: 20 10", "8: 21 22"]
}

test "filed scans follow a returning scan, even into a confirmed document that it lies inside" {
  set_time_limit(60s)
  tab = open_text("MEMO⏎Ref: A/1␌ORDER⏎No. 12␌Ref: A/1␌Slip")
  tab.click("Open scan 4")
  file_in(tab, "2 ORDER")
  for button in ["Open scan 2", "Set aside"] { tab.click(button) }
  expect folders(tab) == ["1: 1 3", "2: 4"] and tab.texts(css(".standing"))[1] == "Confirmed"

  is_memo_confirmed = each(false, true)
  if is_memo_confirmed {
    for button in ["Open scan 1", "Confirm document 1", "Open scan 2"] { tab.click(button) }
  }

  tab.click("Return to the run")
  confirmed = tab.texts(css(".folder.confirmed h3 b"))
  if is_memo_confirmed {
    expect folders(tab) == ["1: 1 2 3 4"] and confirmed == ["1"]
  } else {
    expect folders(tab) == ["1: 1", "2: 2 4", "3: 3"] and confirmed.is_empty()
  }
}
