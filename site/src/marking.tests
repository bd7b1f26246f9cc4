import test_tabs { BrowserTab, css, open_tab }
import ./helpers {
  box_9, box_name, bring_in, choose, click_paper, find_all, folders, open_file, open_text, pick,
  rows, saved_file, tags,
}
import ./samples { scanned }

with test_tabs

// An earlier version found these two counters, and wrote this file.
const dues = `{"scanned_box":{"name":"dues","source":{"recognized":[["No. 12/91","Dues  18.75"]]},`
  + `"work":{"marks":[[`
  + `{"kind":"counter","area":{"left":63,"top":63,"right":150,"bottom":84},"text":"No. 12/91"},`
  + `{"kind":"counter","area":{"left":117,"top":86,"right":168,"bottom":107},"text":"18.75"}]],`
  + `"decisions":[{"ruling":"open","place":"in_run","filing":"as_proposed","is_handed_back":false}],`
  + `"notes":[""]}},"scanned_box_check":"585d5458"}`

test "marks that are already made stay, and are read as they were" {
  tab = open_file("dues.box", dues)
  find_all(tab)
  tab.click("Mark")
  tab.reload()
  expect tags(tab) == ["COUNTER", "COUNTER"]
  expect rows(tab) == ["1 Untitled 1 Confirmed Sheets 1–17 are absent. Sheets 19–75 are absent."]
}

const pier = scanned("""
  KORVAT HARBOUR BOARD
  Our ref: HB/91/12               14 May 1991
  Your ref: MT/204/91
  REPAIRS TO THE EAST PIER
  1.  The Board has had the pier surveyed.
  2.  Eleven piles are rotten.
  3.  We ask for a grant.
  ␌
  - 2 -
  4.  Work could begin in July.
  5.  I should be grateful for an early reply.
  Encl. Statement of account
  ␌
  STATEMENT OF ACCOUNT
  Ref: NT/88                      9 May 1991
  2 April 1991     Oak piles     11     42.50
  23 April 1991    Bolts         88      1.25
  1/2
  ␌
  Ref: NT/88
  30 April 1991    Carriage       1     18.75
  2/2
  ␌
  ORDER
  No. 12/91                       12th June 1991
  The east pier is closed.
  """)

const pier_rows: List<Text> = [
  "1 REPAIRS TO THE EAST PIER HB/91/12 14 May 1991 1–2 Proposed",
  "1.1 STATEMENT OF ACCOUNT NT/88 9 May 1991 3–4 Proposed",
  "2 ORDER 12/91 12 Jun 1991 5 Proposed",
]

// Each of the open scan's marks, as in "DATE 9 May 1991".
fn marks_of(tab: BrowserTab) -> List<Text> {
  kinds = tags(tab)
  List.filled_by(kinds.size, at => "{kinds[at]} " + tab.value("Text of mark {at + 1}"))
}

test "five sheets of ordinary office paper are three documents, with no findings" {
  set_time_limit(60s)
  tab = open_text(pier, name: "pier.txt")
  expect tab.has_text(css(".toast"), "Found 15 marks.")
  find_all(tab)
  expect tab.has_text(css(".toast"), "Found nothing more.")

  found = [1, 2, 3, 4, 5].map(scan => {
    tab.click("Open scan {scan}")
    marks_of(tab)
  })

  expect found == [
    ["REFERENCE Our ref: HB/91/12", "DATE 14 May 1991", "HEADING REPAIRS TO THE EAST PIER"],
    ["COUNTER - 2 -", "ATTACHMENT Encl. Statement of account"],
    ["HEADING STATEMENT OF ACCOUNT", "REFERENCE Ref: NT/88", "DATE 9 May 1991", "COUNTER 1/2"],
    ["REFERENCE Ref: NT/88", "DATE 30 April 1991", "COUNTER 2/2"],
    ["HEADING ORDER", "REFERENCE No. 12/91", "DATE 12th June 1991"],
  ]
  expect rows(tab) == pier_rows
}

test "the references that she clicks are kept, even the other party's" {
  set_time_limit(60s)
  tab = open_file("pier.txt", pier)
  click_paper(tab, 100.0, 120.0)
  expect marks_of(tab) == ["REFERENCE Your ref: MT/204/91"]
  tab.click("Open scan 5")
  click_paper(tab, 100.0, 97.0)
  expect marks_of(tab) == ["REFERENCE No. 12/91"]

  find_all(tab)
  expect tab.has_text(css(".toast"), "Found 13 marks.")
  expect rows(tab) == pier_rows.map(row => row.replace("HB/91/12", "MT/204/91"))
}

test "a paragraph's number that she marks as a counter stays one, and is handed on" {
  set_time_limit(60s)
  tab = open_file("pier.txt", pier)
  tab.click("Counter")
  pick(tab, "3.")
  tab.click("Find typed marks")
  expect tab.has_text(css(".toast"), "Found 3 marks.")
  made: List<Text> = [
    "COUNTER 3.",
    "REFERENCE Our ref: HB/91/12",
    "DATE 14 May 1991",
    "HEADING REPAIRS TO THE EAST PIER",
  ]
  expect marks_of(tab) == made

  bring_in(tab, "pier.box", saved_file(tab))
  expect box_name(tab) == "pier (2)" and marks_of(tab) == made
}

test "a notice with several references and dates is listed under its own" {
  tab = open_text("NOTICE⏎YOUR REF: MT/9⏎OUR REF: HB/3    1ST JUNE 1991⏎REF: HB/4⏎22 JULY 1991")
  expect tab.has_text(css(".toast"), "Found 3 marks.")
  expect rows(tab) == ["1 NOTICE HB/3 1 Jun 1991 1 Confirmed"]
}

test "an enclosure is found even if a seal beside it was marked first" {
  tab = open_tab("/")
  choose(tab, box_9)
  tab.click("Open scan 2")
  pick(tab, "MINISTRY OF PUBLIC WORKS WATER")
  find_all(tab)
  expect folders(tab)[1..3] == ["2: 2", "2.1: 3 4 5"]
}
