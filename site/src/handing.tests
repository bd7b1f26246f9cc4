import test_tabs { BrowserTab, css, open_tab, wait }
import ./helpers {
  box_name, bring_in, choose, click_paper, draw_box, harbour, open_at, paper, pick, tags,
}

with test_tabs

fn open_harbour() -> BrowserTab {
  tab = open_tab("/")
  bring_in(tab, "harbour.txt", harbour)
  tab
}

fn find_all(tab: BrowserTab) {
  for button in ["Divide", "Find typed marks on every scan"] { tab.click(button) }
}

fn rows(tab: BrowserTab) -> List<Text> {
  tab.click("Contents")
  tab.texts(css("tbody tr"))
}

fn boxes(tab: BrowserTab) -> List<Text> {
  tab.click(css("#box"))
  found = tab.texts(css("[role=menuitemradio]")).map(title => Text(title.cut(':').0))
  tab.press("escape")
  found
}

const harbour_rows: List<Text> = [
  "1 DREDGING OF THE NORTH BASIN HB/91/7 4 May 1991 1 Proposed",
  "1.1 ANNEX A: SOUNDINGS HB/91/7-A 2–4 Proposed Sheet 2 is absent. Scan 4 duplicates scan 3.",
  "2 Untitled 5 Proposed",
  "3 ŘÁD PŘÍSTAVU HB/91/9 9 May 1991 6 Proposed",
]

test "a scanner's text opens unmarked, is shown as it is, and can be marked" {
  set_time_limit(60s)
  tab = open_at(9)
  bring_in(tab, "harbour.txt", each(copy harbour, "\u{feff}" + harbour.replace("\n", "\r\n")))
  expect box_name(tab) == "harbour" and tab.texts(css("#position")) == ["Scan 1 of 6"]
  expect tab.texts(css("#scan text")).has("Mr Dvořák reports <b>silt</b> | ~400 tons.")
  expect tab.count(css("#scan .blot")) == 0
  expect rows(tab) == ["1 Untitled 1–6 Proposed"]

  tab.click("Mark")
  click_paper(tab, 400.0, 97.0)
  expect tags(tab) == ["DATE"] and tab.value("Text of mark 1") == "4 May 1991"
  tab.click("Open scan 6")
  draw_box(tab, 98.0, 88.0, 180.0, 108.0)
  expect tags(tab) == ["HEADING"] and tab.value("Text of mark 1") == "PŘÍSTAVU"
}

test "its typed marks divide it, under its own name, and that outlasts a reload" {
  tab = open_harbour()
  find_all(tab)
  expect tab.has_text(css(".toast"), "Found 15 marks.") and tab.texts(css("h2")) == ["harbour"]
  expect rows(tab) == harbour_rows
  tab.reload()
  expect tab.texts(css("tbody tr")) == harbour_rows
  expect tab.texts(css(".list-sheet hgroup")) == ["Contents of harbour"]

  for button in ["Export CSV", "Export text"] { tab.click(button) }
  files = tab.downloads()
  expect files.map(file => file.name) == ["harbour-contents.csv", "harbour-contents.txt"]
  expect files[1].text().starts_with("Contents of harbour\n\n1 DREDGING")
}

test "a name that any box has is numbered, and each box keeps its own work" {
  set_time_limit(60s)
  tab = open_harbour()
  find_all(tab)
  for name in ["Box 9.txt", "harbour.text"] { bring_in(tab, name, harbour) }
  expect boxes(tab) == ["Box 14", "Box 9", "Box 9 (2)", "harbour", "harbour (2)"]
  expect box_name(tab) == "harbour (2)" and rows(tab) == ["1 Untitled 1–6 Proposed"]
  choose(tab, "harbour")
  expect rows(tab) == harbour_rows and tab.is_disabled("Undo")

  choose(tab, "Start this box over…")
  tab.click("Start over")
  expect rows(tab) == ["1 Untitled 1–6 Proposed"]
  tab.click("Undo")
  expect rows(tab) == harbour_rows
}

// Tries a file, and checks that it changes nothing, and that its message stays until it's
// dismissed.
fn refusal(tab: BrowserTab, name: Str, contents: [u8]) -> Text {
  before = tab.screen()
  bring_in(tab, name, contents)
  wait(60s)
  message = tab.texts(css(".toast[data-kind=error]")).join("")
  tab.click("Dismiss")
  expect tab.screen() == before
  Text(message.trim_suffix(" ×"))
}

test "each refusal has its own reason, and leaves the boxes, the open scan and Undo as they were" {
  set_time_limit(120s)
  tab = open_at(23)
  pick(tab, "1 July 1987")
  expect refusal(tab, "scan.png", [0x89, 'P', 'N', 'G', 13, 10, 26, 10, 0, 0, 0, 13])
    == "“scan.png” wasn't brought in. It isn't UTF-8 text."
  expect refusal(tab, "a.txt", "  \u{c} \u{c}") == "“a.txt” wasn't brought in. It has no writing."
  expect refusal(tab, "b.txt", "a\u{c}".repeat(301))
    == "“b.txt” wasn't brought in. It has 301 scans, and scan 301 is past the limit of 300."
  expect refusal(tab, "c.txt", "a\u{c}" + "a\n".repeat(101))
    == "“c.txt” wasn't brought in. Scan 2 has 101 lines, and the limit is 100."
  expect refusal(tab, "d.txt", "a\u{c}a\u{c}" + "a".repeat(201))
    == "“d.txt” wasn't brought in. Scan 3 has a line of more than 200 characters."
  tab.set_storage_full(true)
  expect refusal(tab, "harbour.txt", harbour)
    == "“harbour.txt” wasn't brought in. The browser has no room for it."

  tab.set_storage_full(false)
  tab.click("Undo")
  expect tags(tab).is_empty()
  tab.reload()
  expect boxes(tab) == ["Box 14", "Box 9"] and tab.texts(css("#position")) == ["Scan 23 of 24"]
}

test "tabs share a box and its work, and only work on the open box clears Undo" {
  set_time_limit(60s)
  (one, other) = (open_at(23), open_tab("/"))
  pick(one, "1 July 1987")
  bring_in(other, "harbour.txt", harbour)
  pick(other, "4 May 1991")
  expect tags(one) == ["DATE"] and one.is_enabled("Undo")

  choose(one, "harbour")
  pick(one, "Page 1 of 1")
  expect tags(other) == ["DATE", "COUNTER"] and other.is_disabled("Undo") and one.is_enabled("Undo")
}
