// Adding a later batch of scans to a box, in one tab and in several.
import test_tabs { BrowserTab, css, open_tab }
import ./helpers {
  box_9, box_commands, box_name, box_names, bring_in, choose, choose_file, file_in, find_all,
  folders, open_at, open_file, open_text, pick, position, refusal, remove_open_box, rows,
  saved_file, start_over, tags,
}
import ./samples { scanned }

with test_tabs

const first_batch = scanned("""
  ORDER
  No. 12/91        12 June 1991
  The east pier is closed.
  ␌
  SURVEY REPORT
  Ref: SV/91/3     9 May 1991
  Page 1 of 4
  ␌
  Ref: SV/91/3
  Piles 1 to 6 are sound.
  Page 2 of 4

  """)

const second_batch = scanned("""
  Ref: SV/91/3
  We advise repairs.
  Page 4 of 4
  ␌
  INVOICE
  No. 17/91        3 June 1991

  """)

const late_sheet = "Ref: SV/91/3\nPiles 7 to 17 are rotten.\nPage 3 of 4\n"

const order_row = "1 ORDER 12/91 12 Jun 1991 1 Proposed"
const invoice_row = "3 INVOICE 17/91 3 Jun 1991 5 Proposed"
const report = "2 SURVEY REPORT SV/91/3 9 May 1991"

// The first batch, with its typed marks and a note on the report.
fn open_torn_report() -> BrowserTab {
  tab = open_text(first_batch, name: "first.txt")
  tab.click("Open scan 2")
  tab.type("Note", "Torn corner")
  tab
}

fn offer(tab: BrowserTab, name: Str, contents: [u8]) {
  choose_file(tab, "Add scans…", name, contents)
}

fn add_scans(tab: BrowserTab, name: Str, contents: [u8]) {
  offer(tab, name, contents)
  tab.click("Add")
}

test "a second batch is added once she says yes, and completes a report" {
  set_time_limit(120s)
  tab = open_torn_report()
  listed = rows(tab)
  expect listed == [order_row, "{report} 2–3 Proposed Sheets 3–4 are absent. Scan 2: Torn corner"]
  offer(tab, "second.txt", second_batch)
  expect tab.is_visible("Add 2 scans from second.txt to first?")
  tab.click("Cancel")
  expect rows(tab) == listed and tab.is_enabled("Undo")

  add_scans(tab, "second.txt", second_batch)
  expect tab.is_visible("Added scans 4–5") and position(tab) == "Scan 4 of 5"
  expect tags(tab).is_empty() and box_name(tab) == "first" and tab.is_disabled("Undo")
  tab.click("Open scan 2")
  expect tags(tab).size == 4 and tab.value("Note") == "Torn corner"

  find_all(tab)
  expect tab.has_text(css(".toast"), "Found 5 marks.")
  expect rows(tab)
    == [order_row, "{report} 2–4 Proposed Sheet 3 is absent. Scan 2: Torn corner", invoice_row]
}

test "a late sheet is filed in its document, and is a duplicate if it comes again" {
  set_time_limit(120s)
  (tab, other) = (open_torn_report(), open_tab("/"))
  choose(other, "first")
  add_scans(tab, "second.txt", second_batch)
  find_all(tab)
  offer(tab, "late.txt", late_sheet)
  expect tab.is_visible("Add 1 scan from late.txt to first?")
  tab.click("Add")
  expect tab.is_visible("Added scan 6")
  tab.click("Find typed marks")
  expect rows(tab)[1].contains("Sheet 3 is absent. Scan 6 may be an absent sheet.")

  tab.click("Mark")
  file_in(tab, "2 SURVEY REPORT")
  filed = "{report} 2–4, 6 Proposed Scan 6 was filed here from elsewhere in the box."
  expect rows(tab) == [order_row, "{filed} Scan 2: Torn corner", invoice_row]

  add_scans(tab, "late.txt", late_sheet)
  tab.click("Find typed marks")
  listed = rows(tab)
  expect listed[3].starts_with("4 Untitled SV/91/3 7 Proposed")
    and listed[3].contains("Scan 7 duplicates scan 6.")
  expect position(other) == "Scan 1 of 7" and rows(other) == listed
  tab.reload()
  expect rows(tab) == listed

  bring_in(tab, "first.box", saved_file(tab))
  expect box_name(tab) == "first (2)" and rows(tab) == listed
  add_scans(tab, "late.txt", late_sheet)
  expect position(tab) == "Scan 8 of 8" and rows(tab)[..3] == listed[..3]
  choose(tab, "first")
  expect position(tab) == "Scan 1 of 7" and rows(tab) == listed
  start_over(tab)
  expect rows(tab) == ["1 Untitled 1–7 Proposed"]
}

test "blank sheets at the end of a box and the start of a batch are kept" {
  tab = open_file("one.txt", "One\u{c}\u{c}")
  add_scans(tab, "two.txt", "\u{c}Two")
  expect tab.is_visible("Added scans 3–4")
  tab.reload()
  expect [1, 2, 3, 4].map(scan => {
    tab.click("Open scan {scan}")
    tab.texts(css("#scan text")).join(" ")
  }) == ["One", "", "", "Two"]
}

test "a confirmed last document keeps its scans, batch after batch, until she joins one" {
  set_time_limit(120s)
  tab = open_torn_report()
  tab.click("Confirm document 2")
  for _ in 0..2 { add_scans(tab, "late.txt", late_sheet) }
  tab.reload()
  expect folders(tab) == ["1: 1", "2: 2 3", "3: 4", "4: 5"]
  find_all(tab)
  expect folders(tab) == ["1: 1", "2: 2 3", "3: 4", "4: 5"] and tab.is_visible("4 of 4 confirmed")

  for button in ["Open scan 4", "Continues"] { tab.click(button) }
  expect folders(tab) == ["1: 1", "2: 2 3 4", "3: 5"]
}

test "a refused batch leaves the box, its work and Undo as they were" {
  set_time_limit(240s)
  tab = open_file("long.txt", "Paid\u{c}".repeat(299))
  pick(tab, "Paid")
  saved = saved_file(tab)
  refused = [
    (Text(second_batch).into_bytes(), "It would take the box to 301 scans, and the limit is 300."),
    (saved, "It's a saved box, and only recognized text can be added."),
    (concat([" \u{c}\n"]), "It has no writing."),
    (concat([[0xff, 0xfe], "a"]), "It isn't UTF-8 text."),
    ("a\n".repeat(101).into_bytes(), "Scan 1 has 101 lines, and the limit is 100."),
  ]

  for (contents, reason) in refused {
    expect refusal(tab, "a.txt", contents, item: "Add scans…") == "“a.txt” wasn't added. {reason}"
  }

  tab.set_storage_full(true)
  add_scans(tab, "late.txt", late_sheet)
  expect tab.is_visible("“late.txt” wasn't added. The browser has no room for it.")
  tab.set_storage_full(false)
  expect saved_file(tab) == saved
  tab.click("Undo")
  expect tags(tab).is_empty()

  add_scans(tab, "late.txt", late_sheet)
  expect tab.is_visible("Added scan 300") and position(tab) == "Scan 300 of 300"
}

test "only a box of recognized text is offered more scans" {
  set_time_limit(60s)
  tab = open_tab("/")
  expect not box_commands(tab).has("Add scans…")
  bring_in(tab, "copy.box", saved_file(tab))
  expect box_name(tab) == "Box 14 (2)" and not box_commands(tab).has("Add scans…")
  choose(tab, box_9)
  expect not box_commands(tab).has("Add scans…")
  bring_in(tab, "first.txt", first_batch)
  expect box_commands(tab).has("Add scans…")
}

test "a tab that has the box open gets its new scans, keeps its place, and forgets Undo" {
  set_time_limit(120s)
  (one, other, elsewhere) = (open_torn_report(), open_tab("/"), open_at(23))
  pick(elsewhere, "1 July 1987")
  choose(other, "first")
  other.click("Open scan 3")
  other.type("Note", "Faint")
  add_scans(one, "second.txt", second_batch)
  expect position(other) == "Scan 3 of 5" and other.value("Note") == "Faint"
  expect other.is_disabled("Undo") and not other.is_visible("Added scans 4–5")

  other.click("Contents")
  for _ in 0..2 { add_scans(one, "late.txt", late_sheet) }
  find_all(one)
  expect other.texts(css("tbody tr")) == rows(one) and rows(one).size == 4
  expect other.texts(css(".totals dd"))[0] == "7"
  expect tags(elsewhere) == ["DATE"] and elsewhere.is_enabled("Undo")
}

test "a hidden tab loses none of the work that was done on the new scans" {
  set_time_limit(120s)
  (one, other) = (open_torn_report(), open_tab("/"))
  choose(other, "first")
  other.hide()
  add_scans(one, "second.txt", second_batch)
  one.type("Note", "Second batch")
  other.show()
  other.type("Note", "Stapled")
  expect rows(one)[..2] == [
    "{order_row} Scan 1: Stapled",
    "{report} 2–5 Proposed Scan 2: Torn corner Scan 4: Second batch",
  ]
}

// Two tabs, each of which is asking whether to add a scan to the same box.
fn both_asking(scan_count: Int) -> (BrowserTab, BrowserTab) {
  (one, other) = (open_tab("/"), open_tab("/"))
  bring_in(one, "box.txt", "Paid\u{c}".repeat(scan_count))
  choose(other, "box")
  offer(one, "a.txt", "Alpha")
  offer(other, "b.txt", "Beta")
  (one, other)
}

test "two tabs that add to a box at the same time lose neither batch" {
  set_time_limit(60s)
  (one, other) = both_asking(2)
  for tab in [one, other] { tab.click("Add") }
  expect one.is_visible("Added scan 3") and other.is_visible("Added scan 4")
  expect position(one) == "Scan 3 of 4" and one.texts(css("#scan text")) == ["Alpha"]
  expect position(other) == "Scan 4 of 4" and other.texts(css("#scan text")) == ["Beta"]
}

test "a batch is refused if another tab fills the box while she's being asked" {
  set_time_limit(120s)
  (one, other) = both_asking(299)
  for tab in [one, other] { tab.click("Add") }
  expect other.is_visible(
    "“b.txt” wasn't added. It would take the box to 301 scans, and the limit is 300."
  )
  expect position(other) == "Scan 1 of 300"
}

test "a batch doesn't bring back a box that's removed while she's being asked" {
  set_time_limit(60s)
  (one, other) = both_asking(2)
  one.click("Cancel")
  remove_open_box(one)
  other.click("Add")
  expect other.is_visible(
    "“b.txt” wasn't added. The box couldn't be opened. It may have been removed."
  )
  expect box_names(other) == ["Box 14", "Box 9"] and position(other) == "Scan 1 of 24"
}

test "the largest batch is added, and outlasts a reload" {
  set_time_limit(120s)
  line = "řeka ".repeat(39) + "voda."
  tab = open_file("slip.txt", "Paid")
  add_scans(tab, "full.txt", ("{line}\n".repeat(100) + "\u{c}").repeat(299))
  expect tab.is_visible("Added scans 2–300")
  tab.reload()
  expect position(tab) == "Scan 2 of 300" and tab.texts(css("#scan text")) == List.filled(100, line)
}
