import csv
import test_tabs { BrowserTab, css, open_tab }
import ../boxes/box_file { SavedBox, write_saved }
import ../rules/marks { Kind }
import ../rules/work { Work }
import ../helpers { box_9, choose, find_all, find_marks, open_file, open_text, pick, rows }
import ../samples { mark_of }

with test_tabs

// Works through the first box as a clerk would.
fn divide_flood_box() -> BrowserTab {
  tab = open_tab("/")
  find_all(tab)
  tab.click("File scan 17 in document 2")
  tab.click("Open scan 8")
  pick(tab, "Page ? of 5")
  tab.type("Text of mark 2", "Page 4 of 5")
  tab.click("Open scan 21")
  for line in ["3 June 1987", "(1)", "Dear Sirs,"] { pick(tab, line) }
  tab.type("Text of mark 3", "Letter from Mrs Lenz")
  tab.type("Note", "Answered by order 52.")
  for scan in [10, 24] {
    tab.click("Open scan {scan}")
    tab.click("Set aside")
  }

  tab.click("Divide")
  tab.click("Confirm all")
  tab
}

test "the first box, divided and listed" {
  set_time_limit(60s)
  tab = divide_flood_box()
  expect rows(tab) == [
    "1 FLOOD DAMAGE AT PUMP HOUSE 3 ENG/87/114 12 Mar 1987 1–2 Confirmed",
    "1.1 ANNEX A: SCHEDULE OF REPAIRS ENG/87/114-A 3 Confirmed",
    "1.2 ANNEX B: SITE PLAN ENG/87/114-B 4 Confirmed",
    "2 REPORT OF INSPECTION INS/87/031 24 Mar 1987 5–9, 17 Confirmed Scan 17 was filed here from elsewhere in the box. Scan 7 duplicates scan 6.",
    "3 MEMORANDUM FIN/87/208 21 May 1987 11 Confirmed No attachment matches “Enc. Delivery note”.",
    "3.1 INVOICE KM-4471 11 May 1987 20 Confirmed",
    "4 MINUTES OF THE BOARD BRD/87/04 2 Apr 1987 12–15 Confirmed Sheet 3 is absent. Scans 13 and 14 have the same sheet number, but different text.",
    "5 CONTRACT FOR WORKS CON/87/019 14 Apr 1987 16, 18–19 Confirmed",
    "6 Letter from Mrs Lenz 3 Jun 1987 21–22 Confirmed Scan 21: Answered by order 52.",
    "7 ORDER OF THE DIRECTOR GENERAL ORD/87/052 1 Jul 1987 23 Confirmed",
    "Blank sheet 10 Unplaced",
    "Loose sheet 24 Unplaced",
  ]
  expect tab.texts(css(".totals dd")) == ["24", "10", "3", "1", "1", "2"]
  expect tab.is_visible("Every division is confirmed.") and tab.count(css(".rubber-stamp")) == 1
}

test "both boxes, listed from their typed marks alone" {
  tab = open_tab("/")
  find_all(tab)
  expect rows(tab) == [
    "1 FLOOD DAMAGE AT PUMP HOUSE 3 ENG/87/114 12 Mar 1987 1–2 Proposed",
    "1.1 ANNEX A: SCHEDULE OF REPAIRS ENG/87/114-A 3 Proposed",
    "1.2 ANNEX B: SITE PLAN ENG/87/114-B 4 Proposed",
    "2 REPORT OF INSPECTION INS/87/031 24 Mar 1987 5–9 Proposed 1 of sheets 3–4 is absent. Scan 17 may be an absent sheet. Scan 7 duplicates scan 6.",
    "3 Untitled 10 Proposed",
    "4 MEMORANDUM FIN/87/208 21 May 1987 11 Proposed No attachment matches “Enc. Delivery note”.",
    "4.1 INVOICE KM-4471 11 May 1987 20–22 Proposed",
    "5 MINUTES OF THE BOARD BRD/87/04 2 Apr 1987 12–15 Proposed Sheet 3 is absent. Scans 13 and 14 have the same sheet number, but different text.",
    "6 CONTRACT FOR WORKS CON/87/019 14 Apr 1987 16 Proposed Sheets 2–3 are absent.",
    "7 Untitled INS/87/031 17 Proposed Sheets 1–2 are absent. Sheets 4–5 are absent.",
    "8 Untitled CON/87/019 18–19 Proposed Sheet 1 is absent. Scan 16 may be an absent sheet.",
    "9 ORDER OF THE DIRECTOR GENERAL ORD/87/052 1 Jul 1987 23 Proposed",
    "10 Untitled 24 Proposed",
  ]

  choose(tab, box_9)
  find_all(tab)
  expect rows(tab) == [
    "1 Untitled PLN/79/007 1 Proposed Sheet 1 is absent.",
    "2 APPROVAL OF THE ORLEC PIPELINE MPW/79/1630 6 Feb 1979 2 Proposed No attachment matches “Enc. Conditions of grant”.",
    "2.1 SURVEY REPORT SUR/78/44 30 Nov 1978 3–5 Proposed Sheet 2 is absent.",
    "2.1.1 APPENDIX 1: ROUTE MAP SUR/78/44-1 6 Proposed",
    "3 DEED OF WAYLEAVE WAY/79/12 19 Mar 1979 7–10 Proposed Scan 9 duplicates scan 7. Scan 10 duplicates scan 8.",
    "4 PERMIT TO BLAST BL-201 7 May 1979 11 Proposed",
    "5 PERMIT TO BLAST BL-202 7 May 1979 12 Proposed",
    "6 CERTIFICATE OF COMPLETION ENG/79/388 22 Oct 1979 13–15 Proposed 2 of sheets 2–4 are absent.",
  ]
}

test "an unfinished box can be exported, and says that it's only proposed" {
  tab = open_tab("/")
  tab.click("Confirm document 1")
  tab.type("Note", "Torn, \"badly\"")
  tab.click("Contents")
  expect tab.is_visible("3 documents are still only proposed, and the export will say so.")
  expect tab.count(css(".rubber-stamp")) == 0

  tab.click("Export CSV")
  tab.click("Export text")
  files = tab.downloads()
  expect files.map(file => file.name) == ["box-14-contents.csv", "box-14-contents.txt"]

  // Reading a file as text drops its byte-order mark, so that's looked for in the bytes.
  expect files[0].body.starts_with("\u{feff}")
  expect files[0].text().lines() == [
    "Item,Title,Reference,Date,Scans,Status,Notes",
    `No. 1,FLOOD DAMAGE AT PUMP HOUSE 3,ENG/87/114,12 Mar 1987,1–2,Confirmed,"Scan 1: Torn, ""badly"""`,
    "No. 1.1,ANNEX A: SCHEDULE OF REPAIRS,ENG/87/114-A,,3,Proposed,",
    "No. 1.2,ANNEX B: SITE PLAN,ENG/87/114-B,,4,Proposed,",
    "No. 2,Untitled,,,5–24,Proposed,",
  ]
  expect files[1].text()
    .starts_with("Contents of Box 14: The flood at Pump House 3, 1987\n\n1 FLOOD")
}

test "a duplicate that's set aside is still listed, with what it duplicates" {
  tab = open_tab("/")
  find_marks(tab, [6, 7])
  tab.click("Set aside")
  expect rows(tab).last() == "Loose sheet INS/87/031 7 Unplaced Scan 7 duplicates scan 6."
}

test "the table and both exports have every row, even when each scan has its own" {
  set_time_limit(60s)
  tab = open_tab("/")
  tab.click("Divide")
  for scan in 2..=24 {
    if scan is not 3..=5 { tab.click("Cut before scan {scan}") }
  }

  tab.click("Contents")
  tab.click("Export CSV")
  tab.click("Export text")
  files = tab.downloads()
  cells = csv.rows(files[0].text(), ',')[1..].map(record => record[4])
  expect cells == List.filled_by(24, at => "{at + 1}")
  expect tab.texts(css("tbody td:nth-child(5)")) == cells
  details = files[1].text().lines().filter(line => line.contains("scanned as"))
  expect details.map(line => Text(line.cut_text("scanned as ").1?.cut(';').0 else "")) == cells
}

test "a reference keeps its brackets and its colon, in the list and in both exports" {
  tab = open_text(
    "NOTICE⏎Ref: SV/91/3(a)␌LETTER⏎Ref: HB/91/7 (2)␌MEMO⏎Ref: HB:91/8␌ORDER⏎(Ref: HB/91/9)."
  )
  for button in ["Contents", "Export CSV", "Export text"] { tab.click(button) }
  files = tab.downloads()
  references: List<Text> = ["SV/91/3(A)", "HB/91/7 (2)", "HB:91/8", "HB/91/9"]
  expect tab.texts(css("tbody td:nth-child(3)")) == references
  expect csv.rows(files[0].text(), ',')[1..].map(record => record[2]) == references
  details = files[1].text().lines().filter(line => line.contains("scanned as"))
  expect details.map(line => Text(line.cut(';').0.trim())) == references
}

// What upright A4 has between the browser's usual margins, in pixels.
const paper_width = 718

// The list's rows as they're printed. Every cell has to be on the paper, with all that it holds.
fn printed_rows(tab: BrowserTab) -> List<Text> {
  tab.click("Contents")
  tab.resize(paper_width, 1047)
  tab.set_printing(true)
  for cell in tab.bounding_boxes(css("th, td, td > *")) {
    expect cell.x >= 0.0 and cell.x + cell.width <= F64(paper_width)
  }

  expect not tab.overflows_horizontally(css("html, th, td, td > *"))
  expect tab.texts(css("th")) == ["No.", "Title", "Reference", "Date", "Scans", "Status", "Notes"]
  tab.texts(css("tbody tr"))
}

test "a report whose blank backs are set aside is printed whole" {
  set_time_limit(240s)
  sheets = List.filled_by(39, at => "Ref: SV/91/3⏎Page {at + 2} of 41␌␌").join("")
  tab = open_text(
    "ORDER⏎No. 12/91    12 June 1991␌SURVEY REPORT⏎Ref: SV/91/3    9 May 1991⏎Page 1 of 41␌␌{sheets}INVOICE⏎No. 17/91"
  )
  tab.click("Open scan 2")
  tab.type("Note", "Torn corner")
  for scan in 3..=81 by 2 {
    for button in ["Open scan {scan}", "Set aside"] { tab.click(button) }
  }

  scans = List.filled_by(40, at => "{at * 2 + 2}").join(", ")
  expect printed_rows(tab)
    == [
      "1 ORDER 12/91 12 Jun 1991 1 Proposed",
      "2 SURVEY REPORT SV/91/3 9 May 1991 {scans} Proposed Sheet 41 is absent. Scan 2: Torn corner",
      "3 INVOICE 17/91 82 Proposed",
    ] + List.filled_by(40, at => "Blank sheet {at * 2 + 3} Unplaced")
}

// What has no limit on the list. A date and a status are always short.
type Part = box_name | number | title | reference | scans | finding | note

// A box in which these parts are long. The ones that are text have `words`.
fn box_with_long(parts: [Part], words: Str) -> SavedBox {
  size = 60
  var work = Work(size)
  for part in parts {
    match part {
      :box_name => {}
      :number => for scan in 40..size {
        work.rule(scan, :cut)
        work.attach(scan, :under(scan - 1))
      }
      :title => add_mark(edit work, :heading, words)
      :reference => add_mark(edit work, :reference, words)
      :scans => for scan in 1..38 by 2 { work.place(scan, :unplaced) }
      :finding => add_mark(edit work, :mention, words)
      :note => work.write_note(0, words)
    }
  }

  add_mark(edit work, :date, "30 May 1990")
  name = if parts.has(:box_name) { words } else { "box" }
  SavedBox { name, source: :recognized(List.filled(size, ["Paid"])), work }
}

fn add_mark(edit work: Work, kind: Kind, text: Str) {
  work.add_mark(0, mark_of(kind, text, spot: Int(kind)))
}

test "the paper has all that the list has, whatever is long, in type of the usual size" {
  set_time_limit(240s)
  parts = each(Part.all.map(part => List.filled(1, part)) + [Part.all])
  words = each("W".repeat(150), "Oak piles, ".repeat(100))
  tab = open_file("long.box", write_saved(box_with_long(parts, words)))
  listed = rows(tab)
  expect printed_rows(tab) == listed

  // No cell is squeezed to a letter or two, and none has small print.
  expect tab.bounding_boxes(css(".title, .notes")).all(text => text.width >= 70.0)
  expect tab.bounding_boxes(css("td > *")).all(text => text.height >= 14.0)
}
