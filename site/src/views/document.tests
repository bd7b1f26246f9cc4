import csv
import test_tabs { BrowserTab, css, open_tab }
import ../helpers {
  attach, file_in, find_marks, folders, open_marked, ticked_choices, under_letter,
}

with test_tabs

// The findings on the screen that point out a choice of hers.
fn lapses(tab: BrowserTab) -> List<Text> {
  tab.texts(css(".findings span")).filter(text => text.contains("by hand"))
}

const minutes_lapse = "Scan 13 was attached by hand to document 1, and that no longer holds."

// Puts scans 13–15 under the letter, and then marks scan 12, which turns out to begin them.
fn open_lapsed_minutes() -> BrowserTab {
  tab = open_tab("/")
  find_marks(tab, [11, 14, 15, 16, 13])
  attach(tab, under_letter)
  find_marks(tab, [12])
  tab
}

test "a choice is pointed out when an earlier scan comes to begin its document" {
  set_time_limit(60s)
  tab = open_lapsed_minutes()
  tab.click(each("Mark", "Divide"))
  expect folders(tab).has("4: 12 13 14 15") and lapses(tab) == [minutes_lapse]
  expect tab.texts(css(".answers button")) == ["Apply it", "Drop it"]

  tab.click("Apply it (scan 13)")
  expect folders(tab).has("1.3: 12 13 14 15") and lapses(tab).is_empty()
  tab.click("Undo")
  expect folders(tab).has("4: 12 13 14 15") and lapses(tab) == [minutes_lapse]
}

test "a choice that's dropped is forgotten, in one step of Undo" {
  set_time_limit(60s)
  tab = open_lapsed_minutes()
  for button in ["Drop it (scan 13)", "Undo"] { tab.click(button) }
  expect lapses(tab) == [minutes_lapse]

  tab.click("Drop it (scan 13)")
  expect folders(tab).has("4: 12 13 14 15") and lapses(tab).is_empty()
  for button in ["Open scan 13", "Begins here"] { tab.click(button) }
  expect folders(tab).has("5: 13 14 15") and tab.texts(css("#parent")) == ["Stands alone"]
}

test "anything in the menu answers a lapsed choice, in one step of Undo" {
  set_time_limit(60s)
  (choice, number) =
    each(("As the marks propose", "4"), ("On its own", "4"), ("Under 3 MEMORANDUM", "3.1"))
  tab = open_lapsed_minutes()
  attach(tab, choice)
  expect folders(tab).has("{number}: 12 13 14 15") and lapses(tab).is_empty()
  tab.click("Undo")
  expect folders(tab).has("4: 12 13 14 15") and lapses(tab) == [minutes_lapse]
}

test "a confirmed document's lapsed choice is saved, listed and exported, and can be applied" {
  set_time_limit(60s)
  tab = open_lapsed_minutes()
  tab.click("Confirm document 4")
  tab.reload()
  for button in ["Contents", "Export CSV", "Export text"] { tab.click(button) }
  row = tab.texts(css("tbody tr")).first_where(it => it.starts_with("4 MINUTES")) else ""
  expect row.contains("12–15 Confirmed") and row.ends_with(minutes_lapse)

  files = tab.downloads()
  records = csv.rows(files[0].text(), ',').filter(record => record[6].ends_with(minutes_lapse))
  expect records.map(record => "{record[0]}, {record[5]}") == ["No. 4, Confirmed"]
  paragraphs = files[1].text().split_text("\n\n").list().map(it => Text(it))
  expect paragraphs.any(it => it.starts_with("4 MINUTES") and it.ends_with("* {minutes_lapse}"))

  for button in ["Mark", "Apply it (scan 13)"] { tab.click(button) }
  expect folders(tab).has("1.3: 12 13 14 15")
  expect tab.texts(css(".folder.confirmed h3 b")) == ["1.3"]
}

test "a choice is pointed out while the other document is set aside" {
  set_time_limit(60s)
  tab = open_marked(23)
  attach(tab, "Under 4 MEMORANDUM")
  for button in ["Open scan 11", "Set aside", "Open scan 23"] { tab.click(button) }
  expect folders(tab).has("9: 23")
  expect lapses(tab) == ["Scan 23 was attached by hand to scan 11, and that no longer holds."]
  expect tab.texts(css(".answers button")) == ["Drop it"]

  for button in ["Open scan 11", "Return to the run", "Open scan 23"] { tab.click(button) }
  expect folders(tab).has("4.2: 23") and lapses(tab).is_empty()
}

test "the menu ticks nothing while the choice of a document to go under has lapsed" {
  set_time_limit(60s)
  tab = open_marked(23)
  attach(tab, "Under 4 MEMORANDUM")
  expect ticked_choices(tab) == ["Under 4 MEMORANDUM"]
  for button in ["Open scan 11", "Set aside", "Open scan 23"] { tab.click(button) }
  expect ticked_choices(tab).is_empty()

  attach(tab, "On its own")
  expect ticked_choices(tab) == ["On its own"]
}

test "a choice to stand alone is pointed out when its scan joins an attachment" {
  set_time_limit(60s)
  tab = open_marked(21)
  tab.click("Begins here")
  attach(tab, "On its own")
  tab.click("Follow marks")
  expect folders(tab).has("4.1: 20 21 22")
  expect lapses(tab) == ["Scan 21 was set on its own by hand, and that no longer holds."]

  tab.click("Apply it (scan 21)")
  expect folders(tab).has("9: 20 21 22") and lapses(tab).is_empty()
}

test "a choice can't be applied once the other scan is filed later in the box" {
  set_time_limit(60s)
  tab = open_marked(16)
  attach(tab, "Under 4 MEMORANDUM")
  tab.click("Open scan 11")
  file_in(tab, "8 ORDER OF THE DIRECTOR GENERAL")
  tab.click("Divide")
  expect folders(tab).has("9: 23 11")
  expect lapses(tab) == ["Scan 16 was attached by hand to document 9, and that no longer holds."]
  expect tab.texts(css(".answers button")) == ["Drop it"]
}

test "there's nothing to point out when a slip is joined to what it was attached to" {
  tab = open_marked(24)
  attach(tab, "Under 9 ORDER OF THE DIRECTOR GENERAL")
  tab.click("Continues")
  expect folders(tab).last() == "9: 23 24" and tab.count(css(".findings li")) == 0
}

test "a lapsed choice holds again while the scan before it is set aside" {
  set_time_limit(60s)
  tab = open_lapsed_minutes()
  tab.click("Set aside")
  tab.click("Divide")
  expect folders(tab).has("1.3: 13 14 15") and lapses(tab).is_empty()

  tab.click("Open scan 12")
  tab.click("Return to the run")
  expect folders(tab).has("4: 12 13 14 15") and lapses(tab) == [minutes_lapse]
}

test "a slip that was joined to the Order keeps its choice when the Order leaves and returns" {
  set_time_limit(60s)
  tab = open_marked(24)
  attach(tab, "Under 9 ORDER OF THE DIRECTOR GENERAL")
  for button in ["Continues", "Previous scan", "Set aside", "Next scan"] { tab.click(button) }
  expect lapses(tab) == ["Scan 24 was attached by hand to scan 23, and that no longer holds."]

  for button in ["Previous scan", "Return to the run", "Next scan", "Begins here"] {
    tab.click(button)
  }

  expect folders(tab).last() == "9.1: 24"
}

test "a scan between two confirmed documents says why it has no Reopen" {
  set_time_limit(60s)
  tab = open_marked(10)
  for button in ["Divide", "Confirm document 2", "Confirm document 4"] { tab.click(button) }
  expect tab.texts(css(".folder.confirmed h3 b")) == ["2", "3", "4"] and folders(tab).has("3: 10")
  expect tab.is_visible("Reopen document 2")
  for screen in ["Divide", "Mark"] {
    tab.click(screen)
    expect not tab.is_visible("Reopen document 3")
    expect tab.texts(css(".no-reopen"))
      == ["Its boundaries belong to the confirmed documents beside it."]
  }
}

test "so does a scan at the end of the box, and a document of filed scans" {
  set_time_limit(60s)
  tab = open_marked(23)
  for button in ["Confirm document 9", "Next scan"] { tab.click(button) }
  expect tab.texts(css(".no-reopen"))
    == ["Its only boundary belongs to the confirmed document beside it."]

  file_in(tab, "9 ORDER OF THE DIRECTOR GENERAL")
  for button in ["Previous scan", "Set aside", "Next scan"] { tab.click(button) }
  expect tab.texts(css(".no-reopen")) == ["It has only filed scans, which no mark can move."]
}
