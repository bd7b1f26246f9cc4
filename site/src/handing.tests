import test_tabs { BrowserTab, css, open_tab, wait }
import ./helpers {
  attach, box_14, box_9, box_commands, box_name, box_names, bring_in, choose, choose_file,
  click_paper, draw_box, file_in, find_all, folders, last_download, open_at, open_file, open_marked,
  open_text, pick, pile, position, rows, saved_file, start_over, tags,
}
import ./samples { harbour, scanned }

with test_tabs

const harbour_rows: List<Text> = [
  "1 DREDGING OF THE NORTH BASIN HB/91/7 4 May 1991 1 Proposed",
  "1.1 ANNEX A: SOUNDINGS HB/91/7-A 2–4 Proposed Sheet 2 is absent. Scan 4 duplicates scan 3.",
  "2 Untitled 5 Proposed",
  "3 ŘÁD PŘÍSTAVU HB/91/9 9 May 1991 6 Proposed",
]

test "a scanner's text opens unmarked, is shown as it is, and can be marked" {
  set_time_limit(60s)
  tab = open_at(9)
  bring_in(tab, "harbour.txt", each(copy harbour, "\u{feff}" + harbour.replace("\n", "\r\n")))
  expect box_name(tab) == "harbour" and position(tab) == "Scan 1 of 6"
  expect tab.texts(css("#scan text")).has("Mr Dvořák reports <b>silt</b> | ~400 tons.")
  expect tab.count(css("#scan .blot")) == 0
  expect rows(tab) == ["1 Untitled 1–6 Proposed"]

  tab.click("Mark")
  click_paper(tab, 400.0, 97.0)
  expect tags(tab) == ["DATE"] and tab.value("Text of mark 1") == "4 May 1991"
  tab.click("Open scan 6")
  draw_box(tab, 98.0, 88.0, 180.0, 108.0)
  expect tags(tab) == ["HEADING"] and tab.value("Text of mark 1") == "PŘÍSTAVU"
}

test "its typed marks divide it, under its own name, and that outlasts a reload" {
  tab = open_text(harbour, name: "harbour.txt")
  expect tab.has_text(css(".toast"), "Found 15 marks.") and tab.texts(css("h2")) == ["harbour"]
  expect rows(tab) == harbour_rows
  tab.reload()
  expect tab.texts(css("tbody tr")) == harbour_rows
  expect tab.texts(css(".list-sheet hgroup")) == ["Contents of harbour"]

  for button in ["Export CSV", "Export text"] { tab.click(button) }
  files = tab.downloads()
  expect files.map(file => file.name) == ["harbour-contents.csv", "harbour-contents.txt"]
  expect files[1].text().starts_with("Contents of harbour\n\n1 DREDGING")
}

test "a name that any box has is numbered, and each box keeps its own work" {
  set_time_limit(60s)
  tab = open_text(harbour, name: "harbour.txt")
  for name in ["Box 9.txt", "harbour.text"] { bring_in(tab, name, harbour) }
  expect box_names(tab) == ["Box 14", "Box 9", "Box 9 (2)", "harbour", "harbour (2)"]
  expect box_name(tab) == "harbour (2)" and rows(tab) == ["1 Untitled 1–6 Proposed"]
  choose(tab, "harbour")
  expect rows(tab) == harbour_rows and tab.is_disabled("Undo")

  start_over(tab)
  expect rows(tab) == ["1 Untitled 1–6 Proposed"]
  tab.click("Undo")
  expect rows(tab) == harbour_rows
}

// Tries a file, and checks that it changes nothing, and that its message stays until it's
// dismissed.
fn refusal(tab: BrowserTab, name: Str, contents: [u8], item: Str = "Bring in a box…") -> Text {
  before = tab.screen()
  choose_file(tab, item, name, contents)
  wait(60s)
  message = tab.texts(css(".toast[data-kind=error]")).join("")
  tab.click("Dismiss")
  expect tab.screen() == before
  Text(message.trim_suffix(" ×"))
}

test "each refusal has its own reason, and leaves the boxes, the open scan and Undo as they were" {
  set_time_limit(120s)
  tab = open_at(23)
  pick(tab, "1 July 1987")
  expect refusal(tab, "scan.png", [0x89, 'P', 'N', 'G', 13, 10, 26, 10, 0, 0, 0, 13])
    == "“scan.png” wasn't brought in. It isn't UTF-8 text."
  expect refusal(tab, "a.txt", "  \u{c} \u{c}") == "“a.txt” wasn't brought in. It has no writing."
  expect refusal(tab, "b.txt", "a\u{c}".repeat(301))
    == "“b.txt” wasn't brought in. It has 301 scans, and scan 301 is past the limit of 300."
  expect refusal(tab, "c.txt", "a\u{c}" + "a\n".repeat(101))
    == "“c.txt” wasn't brought in. Scan 2 has 101 lines, and the limit is 100."
  expect refusal(tab, "d.txt", "a\u{c}a\u{c}" + "a".repeat(201))
    == "“d.txt” wasn't brought in. Scan 3 has a line of more than 200 characters."
  tab.set_storage_full(true)
  expect refusal(tab, "harbour.txt", harbour)
    == "“harbour.txt” wasn't brought in. The browser has no room for it."

  tab.set_storage_full(false)
  tab.click("Undo")
  expect tags(tab).is_empty()
  tab.reload()
  expect box_names(tab) == ["Box 14", "Box 9"] and position(tab) == "Scan 23 of 24"
}

test "tabs share a box and its work, and only work on the open box clears Undo" {
  set_time_limit(60s)
  (one, other) = (open_at(23), open_tab("/"))
  pick(one, "1 July 1987")
  bring_in(other, "harbour.txt", harbour)
  pick(other, "4 May 1991")
  expect tags(one) == ["DATE"] and one.is_enabled("Undo")

  choose(one, "harbour")
  pick(one, "Page 1 of 1")
  expect tags(other) == ["DATE", "COUNTER"] and other.is_disabled("Undo") and one.is_enabled("Undo")
}

fn csv_file(tab: BrowserTab) -> List<u8> {
  for button in ["Contents", "Export CSV"] { tab.click(button) }
  last_download(tab)
}

test "a box that's half done is handed to another browser, if all of its file arrives" {
  set_time_limit(120s)
  hers = open_text(harbour, name: "harbour.txt")
  for button in ["Open scan 5", "Set aside", "Open scan 2", "Confirm document 1.1"] {
    hers.click(button)
  }

  hers.type("Note", "Asked the pilot")
  file = saved_file(hers)
  expect hers.downloads()[0].name == "harbour.box"

  his = open_tab("/", browser: "colleague")
  expect refusal(his, "half.box", file[..file.size / 2])
    == "“half.box” wasn't brought in. It's a saved box that's damaged or cut short."
  bring_in(his, "renamed.box", file)
  handed = rows(his)
  expect box_name(his) == "harbour"
    and his.is_disabled("Undo")
    and handed == [
      "1 DREDGING OF THE NORTH BASIN HB/91/7 4 May 1991 1 Confirmed",
      "1.1 ANNEX A: SOUNDINGS HB/91/7-A 2–4 Confirmed Sheet 2 is absent. Scan 4 duplicates scan 3. Scan 2: Asked the pilot",
      "2 ŘÁD PŘÍSTAVU HB/91/9 9 May 1991 6 Proposed",
      "Blank sheet 5 Unplaced",
    ]
  expect csv_file(his) == csv_file(hers) and saved_file(his) == file

  bring_in(his, "harbour.txt", harbour)
  expect box_name(his) == "harbour (2)" and rows(his) == ["1 Untitled 1–6 Proposed"]
  his.reload()
  choose(his, "harbour")
  expect rows(his) == handed
}

// All the writing, and how many seals and drawn lines there are, in the run's pictures.
fn drawn(tab: BrowserTab) -> (List<Text>, List<Int>) {
  parts = [".stamp", ".hand", ".blot", "path", ".highlight"]
  (tab.texts(css(".run text")), parts.map(part => tab.count(css(".run .picture {part}"))))
}

test "a built-in box comes back as a copy, which goes its own way" {
  set_time_limit(120s)
  tab = open_marked(23)
  attach(tab, "Under 4 MEMORANDUM")
  for button in ["Open scan 11", "Set aside"] { tab.click(button) }
  (pictures, listed) = (drawn(tab), rows(tab))
  bring_in(tab, "copy.box", saved_file(tab))
  expect box_name(tab) == "Box 14 (2)" and drawn(tab) == pictures and rows(tab) == listed
  expect tab.texts(css(".list-sheet hgroup > *")).last()
    == "Contents of Box 14 (2): The flood at Pump House 3, 1987"
  expect tab.count(css(".office")) == 1
  expect listed.has(
    "9 ORDER OF THE DIRECTOR GENERAL ORD/87/052 1 Jul 1987 23 Proposed Scan 23 was attached by hand to scan 11, and that no longer holds."
  )

  for button in ["Mark", "Open scan 11", "Return to the run"] { tab.click(button) }
  expect folders(tab).has("4.2: 23") and pile(tab).is_empty()
  start_over(tab)
  expect folders(tab)[..3] == ["1: 1 2", "1.1: 3", "1.2: 4"] and folders(tab).size == 4

  choose(tab, box_14)
  expect pile(tab) == ["11"] and rows(tab) == listed
  choose(tab, "Box 14 (2): The flood at Pump House 3, 1987")
  expect pile(tab).is_empty()
}

fn remove_open_box(tab: BrowserTab) {
  choose(tab, "Remove this box…")
  tab.click("Remove")
}

test "removing a box asks first, and takes every tab that had it open to Box 14" {
  set_time_limit(120s)
  one = open_at(23)
  pick(one, "1 July 1987")
  bring_in(one, "harbour.txt", harbour)
  other = open_tab("/")
  choose(other, "harbour")
  pick(other, "4 May 1991")
  choose(one, "Remove this box…")
  expect one.has_text(css("dialog"), "Undo can't bring it back.")
  one.click("Cancel")
  expect tags(one) == ["DATE"] and one.is_disabled("Undo") and other.is_enabled("Undo")

  remove_open_box(one)
  for tab in [one, other] {
    expect box_name(tab) == "Box 14" and box_names(tab) == ["Box 14", "Box 9"]
    tab.click("Open scan 23")
    expect tags(tab) == ["DATE"] and tab.is_disabled("Undo")
    expect box_commands(tab) == ["Bring in a box…", "Save to a file", "Start this box over…"]
  }

  bring_in(one, "harbour.txt", harbour)
  expect box_name(one) == "harbour" and tags(one).is_empty()
}

test "removing a box leaves the others, and an answer about it doesn't fall on Box 14" {
  set_time_limit(120s)
  one = open_at(23)
  pick(one, "1 July 1987")
  bring_in(one, "harbour.txt", harbour)
  find_all(one)
  bring_in(one, "harbour.txt", harbour)
  (question, answer) = each(("Start this box over…", "Start over"), ("Remove this box…", "Remove"))
  choose(one, question)

  other = open_tab("/")
  choose(other, "harbour (2)")
  remove_open_box(other)
  one.click(answer)
  one.click("Open scan 23")
  expect box_names(one) == ["Box 14", "Box 9", "harbour"] and tags(one) == ["DATE"]
  choose(one, "harbour")
  expect rows(one) == harbour_rows
}

test "a tab that comes back to a box that's gone opens Box 14" {
  tab = open_tab("/")
  tab.store(:tab, "position", `{"box":"pipeline","brought":"gone","scan":3,"screen":"mark"}`)
  tab.reload()
  expect box_name(tab) == "Box 14" and position(tab) == "Scan 1 of 24"
  expect tab.has_text(css(".toast"), "It may have been removed.")
}

test "the place and the work that an earlier version saved still open" {
  tab = open_tab("/")
  in_run = `{"ruling":"open","place":"in_run","filing":"as_proposed"},`.repeat(14)
  work = `{"marks":[`
    + "[],".repeat(14)
    + `[]],"notes":[`
    + `"",`.repeat(14)
    + `"Torn"],`
    + `"decisions":[`
    + in_run
    + `{"ruling":"open","place":"unplaced","filing":"as_proposed"}]}`
  tab.store(:local, "work", `{"boxes":{"pipeline":` + work + `}}`)
  tab.store(:tab, "position", `{"box":"pipeline","scan":14,"screen":"mark"}`)
  tab.reload()
  expect box_name(tab) == "Box 9" and pile(tab) == ["15"] and tab.value("Note") == "Torn"
}

test "an earlier version's work on each box is kept until she changes that box" {
  set_time_limit(120s)
  earlier = open_tab("/", browser: "earlier")
  lists = [box_9, box_14].map(box => {
    choose(earlier, box)
    find_all(earlier)
    for button in ["Confirm document 2", "Open scan 1"] { earlier.click(button) }
    earlier.type("Note", "Torn")
    rows(earlier)
  })

  tab = open_tab("/")
  tab.store(:local, "work", earlier.stored(:unsent, "work"))
  tab.reload()
  expect rows(tab) == lists[1]
  for button in ["Mark", "Open scan 24"] { tab.click(button) }
  tab.type("Note", "New")
  tab.reload()
  expect rows(tab) == lists[1][..12] + ["10 Untitled 24 Proposed Scan 24: New"]

  choose(tab, box_9)
  expect rows(tab) == lists[0]
  start_over(tab)
  tab.reload()
  expect rows(tab) == ["1 Untitled 1–15 Proposed"]
}

test "a box of one scan isn't said to have others" {
  tab = open_file("slip.txt", "Paid")
  expect tab.texts(css(".welcome b, .no-reopen"))
    == ["slip was scanned as one run of 1 page.", "It's the only scan in the box."]
}

test "a box of 300 ordinary pages is divided and listed, with light thumbnails" {
  set_time_limit(120s)
  prose =
    "The silt in the north basin has risen again, as Mr Dvořák said that it would.\n".repeat(40)
  pages = List.filled_by(300, at => "Ref: HB/{at / 3}\n{prose}Page {at % 3 + 1} of 3\u{c}")
  tab = open_text(pages.join(""), name: "long.txt")
  expect tab.count(css(".thumbnail .strokes")) == 300 and tab.count(css(".thumbnail text")) == 0
  expect rows(tab)
    == List.filled_by(100, at => "{at + 1} Untitled HB/{at} {at * 3 + 1}–{at * 3 + 3} Proposed")
}

test "odd figures and signs are taken in their stride" {
  long = "9007199254740993"
  tab = open_text(
    "{long}\t{long}{long}\t{long} May 1991\t1 {long} 1991\t31 2 1991\n=SUM(A1)\t\u{301}\t\u{1b}\t…\n0 of 0\n999 of 999",
    name: "Řád Č.1.txt",
  )
  expect rows(tab) == ["1 Untitled 1 Confirmed Sheets 1–998 are absent."]
  tab.click("Export CSV")
  expect tab.downloads()[0].name == "řád-č.1-contents.csv"
}

test "work that the browser has no room for is reported, and can still be saved to a file" {
  set_time_limit(60s)
  tab = open_file("harbour.txt", harbour)
  tab.set_storage_full(true)
  find_all(tab)
  expect tab.screen().contains("Your changes couldn't be saved on this device.")

  his = open_tab("/", browser: "colleague")
  bring_in(his, "harbour.box", saved_file(tab))
  expect rows(his) == harbour_rows
}

test "a box can be opened and removed when the browser is full, and a hidden tab hears of it" {
  set_time_limit(60s)
  (one, other) = (open_file("harbour.txt", harbour), open_tab("/"))
  choose(other, "harbour")
  other.hide()
  choose(one, box_9)
  one.set_storage_full(true)
  choose(one, "harbour")
  expect box_name(one) == "harbour"
  remove_open_box(one)
  other.show()
  for tab in [one, other] {
    expect box_name(tab) == "Box 14" and box_names(tab) == ["Box 14", "Box 9"]
  }
}

test "the largest box is taken, and outlasts a reload" {
  set_time_limit(120s)
  line = "řeka ".repeat(39) + "voda."
  tab = open_file("full.txt", ("{line}\n".repeat(100) + "\u{c}").repeat(300))
  tab.click("Open scan 300")
  tab.reload()
  expect position(tab) == "Scan 300 of 300"
  expect tab.texts(css("#scan text")) == List.filled(100, line)
}

const first_batch = scanned("""
  ORDER
  No. 12/91        12 June 1991
  The east pier is closed.
  ␌
  SURVEY REPORT
  Ref: SV/91/3     9 May 1991
  Page 1 of 4
  ␌
  Ref: SV/91/3
  Piles 1 to 6 are sound.
  Page 2 of 4

  """)

const second_batch = scanned("""
  Ref: SV/91/3
  We advise repairs.
  Page 4 of 4
  ␌
  INVOICE
  No. 17/91        3 June 1991

  """)

const late_sheet = "Ref: SV/91/3\nPiles 7 to 17 are rotten.\nPage 3 of 4\n"

const order_row = "1 ORDER 12/91 12 Jun 1991 1 Proposed"
const invoice_row = "3 INVOICE 17/91 3 Jun 1991 5 Proposed"
const report = "2 SURVEY REPORT SV/91/3 9 May 1991"

// The first batch, with its typed marks and a note on the report.
fn open_torn_report() -> BrowserTab {
  tab = open_text(first_batch, name: "first.txt")
  tab.click("Open scan 2")
  tab.type("Note", "Torn corner")
  tab
}

fn offer(tab: BrowserTab, name: Str, contents: [u8]) {
  choose_file(tab, "Add scans…", name, contents)
}

fn add_scans(tab: BrowserTab, name: Str, contents: [u8]) {
  offer(tab, name, contents)
  tab.click("Add")
}

test "a second batch is added once she says yes, and completes a report" {
  set_time_limit(120s)
  tab = open_torn_report()
  listed = rows(tab)
  expect listed == [order_row, "{report} 2–3 Proposed Sheets 3–4 are absent. Scan 2: Torn corner"]
  offer(tab, "second.txt", second_batch)
  expect tab.is_visible("Add 2 scans from second.txt to first?")
  tab.click("Cancel")
  expect rows(tab) == listed and tab.is_enabled("Undo")

  add_scans(tab, "second.txt", second_batch)
  expect tab.is_visible("Added scans 4–5") and position(tab) == "Scan 4 of 5"
  expect tags(tab).is_empty() and box_name(tab) == "first" and tab.is_disabled("Undo")
  tab.click("Open scan 2")
  expect tags(tab).size == 4 and tab.value("Note") == "Torn corner"

  find_all(tab)
  expect tab.has_text(css(".toast"), "Found 5 marks.")
  expect rows(tab)
    == [order_row, "{report} 2–4 Proposed Sheet 3 is absent. Scan 2: Torn corner", invoice_row]
}

test "a late sheet is filed in its document, and is a duplicate if it comes again" {
  set_time_limit(120s)
  (tab, other) = (open_torn_report(), open_tab("/"))
  choose(other, "first")
  add_scans(tab, "second.txt", second_batch)
  find_all(tab)
  offer(tab, "late.txt", late_sheet)
  expect tab.is_visible("Add 1 scan from late.txt to first?")
  tab.click("Add")
  expect tab.is_visible("Added scan 6")
  tab.click("Find typed marks")
  expect rows(tab)[1].contains("Sheet 3 is absent. Scan 6 may be an absent sheet.")

  tab.click("Mark")
  file_in(tab, "2 SURVEY REPORT")
  filed = "{report} 2–4, 6 Proposed Scan 6 was filed here from elsewhere in the box."
  expect rows(tab) == [order_row, "{filed} Scan 2: Torn corner", invoice_row]

  add_scans(tab, "late.txt", late_sheet)
  tab.click("Find typed marks")
  listed = rows(tab)
  expect listed[3].starts_with("4 Untitled SV/91/3 7 Proposed")
    and listed[3].contains("Scan 7 duplicates scan 6.")
  expect position(other) == "Scan 1 of 7" and rows(other) == listed
  tab.reload()
  expect rows(tab) == listed

  bring_in(tab, "first.box", saved_file(tab))
  expect box_name(tab) == "first (2)" and rows(tab) == listed
  add_scans(tab, "late.txt", late_sheet)
  expect position(tab) == "Scan 8 of 8" and rows(tab)[..3] == listed[..3]
  choose(tab, "first")
  expect position(tab) == "Scan 1 of 7" and rows(tab) == listed
  start_over(tab)
  expect rows(tab) == ["1 Untitled 1–7 Proposed"]
}

test "blank sheets at the end of a box and the start of a batch are kept" {
  tab = open_file("one.txt", "One\u{c}\u{c}")
  add_scans(tab, "two.txt", "\u{c}Two")
  expect tab.is_visible("Added scans 3–4")
  tab.reload()
  expect [1, 2, 3, 4].map(scan => {
    tab.click("Open scan {scan}")
    tab.texts(css("#scan text")).join(" ")
  }) == ["One", "", "", "Two"]
}

test "a confirmed last document keeps its scans, batch after batch, until she joins one" {
  set_time_limit(120s)
  tab = open_torn_report()
  tab.click("Confirm document 2")
  for _ in 0..2 { add_scans(tab, "late.txt", late_sheet) }
  tab.reload()
  expect folders(tab) == ["1: 1", "2: 2 3", "3: 4", "4: 5"]
  find_all(tab)
  expect folders(tab) == ["1: 1", "2: 2 3", "3: 4", "4: 5"] and tab.is_visible("4 of 4 confirmed")

  for button in ["Open scan 4", "Continues"] { tab.click(button) }
  expect folders(tab) == ["1: 1", "2: 2 3 4", "3: 5"]
}

test "a refused batch leaves the box, its work and Undo as they were" {
  set_time_limit(240s)
  tab = open_file("long.txt", "Paid\u{c}".repeat(299))
  pick(tab, "Paid")
  saved = saved_file(tab)
  refused = [
    (Text(second_batch).into_bytes(), "It would take the box to 301 scans, and the limit is 300."),
    (saved, "It's a saved box, and only recognized text can be added."),
    (concat([" \u{c}\n"]), "It has no writing."),
    (concat([[0xff, 0xfe], "a"]), "It isn't UTF-8 text."),
    ("a\n".repeat(101).into_bytes(), "Scan 1 has 101 lines, and the limit is 100."),
  ]

  for (contents, reason) in refused {
    expect refusal(tab, "a.txt", contents, item: "Add scans…") == "“a.txt” wasn't added. {reason}"
  }

  tab.set_storage_full(true)
  add_scans(tab, "late.txt", late_sheet)
  expect tab.is_visible("“late.txt” wasn't added. The browser has no room for it.")
  tab.set_storage_full(false)
  expect saved_file(tab) == saved
  tab.click("Undo")
  expect tags(tab).is_empty()

  add_scans(tab, "late.txt", late_sheet)
  expect tab.is_visible("Added scan 300") and position(tab) == "Scan 300 of 300"
}

test "only a box of recognized text is offered more scans" {
  set_time_limit(60s)
  tab = open_tab("/")
  expect not box_commands(tab).has("Add scans…")
  bring_in(tab, "copy.box", saved_file(tab))
  expect box_name(tab) == "Box 14 (2)" and not box_commands(tab).has("Add scans…")
  choose(tab, box_9)
  expect not box_commands(tab).has("Add scans…")
  bring_in(tab, "first.txt", first_batch)
  expect box_commands(tab).has("Add scans…")
}

test "a tab that has the box open gets its new scans, keeps its place, and forgets Undo" {
  set_time_limit(120s)
  (one, other, elsewhere) = (open_torn_report(), open_tab("/"), open_at(23))
  pick(elsewhere, "1 July 1987")
  choose(other, "first")
  other.click("Open scan 3")
  other.type("Note", "Faint")
  add_scans(one, "second.txt", second_batch)
  expect position(other) == "Scan 3 of 5" and other.value("Note") == "Faint"
  expect other.is_disabled("Undo") and not other.is_visible("Added scans 4–5")

  other.click("Contents")
  for _ in 0..2 { add_scans(one, "late.txt", late_sheet) }
  find_all(one)
  expect other.texts(css("tbody tr")) == rows(one) and rows(one).size == 4
  expect other.texts(css(".totals dd"))[0] == "7"
  expect tags(elsewhere) == ["DATE"] and elsewhere.is_enabled("Undo")
}

test "a hidden tab loses none of the work that was done on the new scans" {
  set_time_limit(120s)
  (one, other) = (open_torn_report(), open_tab("/"))
  choose(other, "first")
  other.hide()
  add_scans(one, "second.txt", second_batch)
  one.type("Note", "Second batch")
  other.show()
  other.type("Note", "Stapled")
  expect rows(one)[..2] == [
    "{order_row} Scan 1: Stapled",
    "{report} 2–5 Proposed Scan 2: Torn corner Scan 4: Second batch",
  ]
}

// Two tabs, each of which is asking whether to add a scan to the same box.
fn both_asking(scan_count: Int) -> (BrowserTab, BrowserTab) {
  (one, other) = (open_tab("/"), open_tab("/"))
  bring_in(one, "box.txt", "Paid\u{c}".repeat(scan_count))
  choose(other, "box")
  offer(one, "a.txt", "Alpha")
  offer(other, "b.txt", "Beta")
  (one, other)
}

test "two tabs that add to a box at the same time lose neither batch" {
  set_time_limit(60s)
  (one, other) = both_asking(2)
  for tab in [one, other] { tab.click("Add") }
  expect one.is_visible("Added scan 3") and other.is_visible("Added scan 4")
  expect position(one) == "Scan 3 of 4" and one.texts(css("#scan text")) == ["Alpha"]
  expect position(other) == "Scan 4 of 4" and other.texts(css("#scan text")) == ["Beta"]
}

test "a batch is refused if another tab fills the box while she's being asked" {
  set_time_limit(120s)
  (one, other) = both_asking(299)
  for tab in [one, other] { tab.click("Add") }
  expect other.is_visible(
    "“b.txt” wasn't added. It would take the box to 301 scans, and the limit is 300."
  )
  expect position(other) == "Scan 1 of 300"
}

test "a batch doesn't bring back a box that's removed while she's being asked" {
  set_time_limit(60s)
  (one, other) = both_asking(2)
  one.click("Cancel")
  remove_open_box(one)
  other.click("Add")
  expect other.is_visible(
    "“b.txt” wasn't added. The box couldn't be opened. It may have been removed."
  )
  expect box_names(other) == ["Box 14", "Box 9"] and position(other) == "Scan 1 of 24"
}

test "the largest batch is added, and outlasts a reload" {
  set_time_limit(120s)
  line = "řeka ".repeat(39) + "voda."
  tab = open_file("slip.txt", "Paid")
  add_scans(tab, "full.txt", ("{line}\n".repeat(100) + "\u{c}").repeat(299))
  expect tab.is_visible("Added scans 2–300")
  tab.reload()
  expect position(tab) == "Scan 2 of 300" and tab.texts(css("#scan text")) == List.filled(100, line)
}
