// Bringing in a scanner's text as a new box.
import test_tabs { css }
import ./helpers {
  box_name, box_names, bring_in, choose, click_paper, draw_box, open_at, open_file, open_text, pick,
  position, refusal, rows, start_over, tags,
}
import ./samples { harbour, harbour_rows }

with test_tabs

test "a scanner's text opens unmarked, is shown as it is, and can be marked" {
  set_time_limit(60s)
  tab = open_at(9)
  bring_in(tab, "harbour.txt", each(copy harbour, "\u{feff}" + harbour.replace("\n", "\r\n")))
  expect box_name(tab) == "harbour" and position(tab) == "Scan 1 of 6"
  expect tab.texts(css("#scan text")).has("Mr Dvořák reports <b>silt</b> | ~400 tons.")
  expect tab.count(css("#scan .blot")) == 0
  expect rows(tab) == ["1 Untitled 1–6 Proposed"]

  tab.click("Mark")
  click_paper(tab, 400.0, 97.0)
  expect tags(tab) == ["DATE"] and tab.value("Text of mark 1") == "4 May 1991"
  tab.click("Open scan 6")
  draw_box(tab, 98.0, 88.0, 180.0, 108.0)
  expect tags(tab) == ["HEADING"] and tab.value("Text of mark 1") == "PŘÍSTAVU"
}

test "its typed marks divide it, under its own name, and that outlasts a reload" {
  tab = open_text(harbour, name: "harbour.txt")
  expect tab.has_text(css(".toast"), "Found 15 marks.") and tab.texts(css("h2")) == ["harbour"]
  expect rows(tab) == harbour_rows
  tab.reload()
  expect tab.texts(css("tbody tr")) == harbour_rows
  expect tab.texts(css(".list-sheet hgroup")) == ["Contents of harbour"]

  for button in ["Export CSV", "Export text"] { tab.click(button) }
  files = tab.downloads()
  expect files.map(file => file.name) == ["harbour-contents.csv", "harbour-contents.txt"]
  expect files[1].text().starts_with("Contents of harbour\n\n1 DREDGING")
}

test "a name that any box has is numbered, and each box keeps its own work" {
  set_time_limit(60s)
  tab = open_text(harbour, name: "harbour.txt")
  for name in ["Box 9.txt", "harbour.text"] { bring_in(tab, name, harbour) }
  expect box_names(tab) == ["Box 14", "Box 9", "Box 9 (2)", "harbour", "harbour (2)"]
  expect box_name(tab) == "harbour (2)" and rows(tab) == ["1 Untitled 1–6 Proposed"]
  choose(tab, "harbour")
  expect rows(tab) == harbour_rows and tab.is_disabled("Undo")

  start_over(tab)
  expect rows(tab) == ["1 Untitled 1–6 Proposed"]
  tab.click("Undo")
  expect rows(tab) == harbour_rows
}

test "each refusal has its own reason, and leaves the boxes, the open scan and Undo as they were" {
  set_time_limit(120s)
  tab = open_at(23)
  pick(tab, "1 July 1987")
  expect refusal(tab, "scan.png", [0x89, 'P', 'N', 'G', 13, 10, 26, 10, 0, 0, 0, 13])
    == "“scan.png” wasn't brought in. It isn't UTF-8 text."
  expect refusal(tab, "a.txt", "  \u{c} \u{c}") == "“a.txt” wasn't brought in. It has no writing."
  expect refusal(tab, "b.txt", "a\u{c}".repeat(301))
    == "“b.txt” wasn't brought in. It has 301 scans, and scan 301 is past the limit of 300."
  expect refusal(tab, "c.txt", "a\u{c}" + "a\n".repeat(101))
    == "“c.txt” wasn't brought in. Scan 2 has 101 lines, and the limit is 100."
  expect refusal(tab, "d.txt", "a\u{c}a\u{c}" + "a".repeat(201))
    == "“d.txt” wasn't brought in. Scan 3 has a line of more than 200 characters."
  tab.set_storage_full(true)
  expect refusal(tab, "harbour.txt", harbour)
    == "“harbour.txt” wasn't brought in. The browser has no room for it."

  tab.set_storage_full(false)
  tab.click("Undo")
  expect tags(tab).is_empty()
  tab.reload()
  expect box_names(tab) == ["Box 14", "Box 9"] and position(tab) == "Scan 23 of 24"
}

test "a box of one scan isn't said to have others" {
  tab = open_file("slip.txt", "Paid")
  expect tab.texts(css(".welcome b, .no-reopen"))
    == ["slip was scanned as one run of 1 page.", "It's the only scan in the box."]
}

test "odd figures and signs are taken in their stride" {
  long = "9007199254740993"
  tab = open_text(
    "{long}\t{long}{long}\t{long} May 1991\t1 {long} 1991\t31 2 1991\n=SUM(A1)\t\u{301}\t\u{1b}\t…\n0 of 0\n999 of 999",
    name: "Řád Č.1.txt",
  )
  expect rows(tab) == ["1 Untitled 1 Confirmed Sheets 1–998 are absent."]
  tab.click("Export CSV")
  expect tab.downloads()[0].name == "řád-č.1-contents.csv"
}

test "a box of 300 ordinary pages is divided and listed, with light thumbnails" {
  set_time_limit(120s)
  prose =
    "The silt in the north basin has risen again, as Mr Dvořák said that it would.\n".repeat(40)
  pages = List.filled_by(300, at => "Ref: HB/{at / 3}\n{prose}Page {at % 3 + 1} of 3\u{c}")
  tab = open_text(pages.join(""), name: "long.txt")
  expect tab.count(css(".thumbnail .strokes")) == 300 and tab.count(css(".thumbnail text")) == 0
  expect rows(tab)
    == List.filled_by(100, at => "{at + 1} Untitled HB/{at} {at * 3 + 1}–{at * 3 + 3} Proposed")
}

test "the largest box is taken, and outlasts a reload" {
  set_time_limit(120s)
  line = "řeka ".repeat(39) + "voda."
  tab = open_file("full.txt", ("{line}\n".repeat(100) + "\u{c}").repeat(300))
  tab.click("Open scan 300")
  tab.reload()
  expect position(tab) == "Scan 300 of 300"
  expect tab.texts(css("#scan text")) == List.filled(100, line)
}
