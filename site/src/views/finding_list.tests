import test_tabs { css, open_tab }
import ../helpers { file_in, find_marks, folders, open_text, pick, rows }

with test_tabs

test "a stray sheet is offered to the document that lacks it, which mends both documents" {
  tab = open_tab("/")
  find_marks(tab, [16, 17, 18, 19, 5, 6, 7, 9, 8])
  expect tab.texts(css(".findings span")) == [
    "1 of sheets 3–4 is absent.",
    "Scan 17 may be an absent sheet.",
    "Scan 7 duplicates scan 6.",
  ]

  tab.click("File scan 17 in document 2")
  expect tab.texts(css(".findings span"))
    == ["Scan 17 was filed here from elsewhere in the box.", "Scan 7 duplicates scan 6."]
  expect folders(tab).has("4: 16 18 19")

  pick(tab, "Page ? of 5")
  tab.type("Text of mark 2", "4 of 5")
  expect folders(tab)[3] == "2: 5 6 7 17 8 9"
}

test "a true duplicate matches in all three ways" {
  tab = open_tab("/")
  find_marks(tab, [6, 7])
  tab.click("Compare scans 6 and 7")
  expect tab.texts(css("dialog h2")) == ["Scans 6 and 7 are duplicates"]
  expect tab.texts(css("dialog dd"))
    == ["The same: 2 of 5", "The same: INS/87/031", "The same, word for word"]
  tab.click("Close")
  expect tab.count(css("dialog")) == 0
}

test "a retyped sheet isn't a duplicate, and what changed is shown" {
  tab = open_tab("/")
  find_marks(tab, [12, 13, 14])
  expect tab.texts(css(".findings span"))
    == ["Scans 13 and 14 have the same sheet number, but different text."]
  expect tab.texts(css(".flag")).is_empty()
  tab.click("Compare scans 13 and 14")
  expect tab.texts(css("dialog h2")) == ["Scans 13 and 14 aren't called duplicates"]
  expect tab.has_text(css("dialog del"), "47") and tab.has_text(css("dialog ins"), "70")
}

test "a comparison shows each scan in order, and says which mark is wanting" {
  tab = open_tab("/")
  find_marks(tab, [13, 14])
  tab.type("Text of mark 1", "BRD/87/05")
  tab.click("Continues")
  tab.click("Compare scans 13 and 14")
  expect tab.texts(css("dialog dd"))[1] == "Different: BRD/87/04 and BRD/87/05"
  expect tab.texts(css("dialog .picture")).map(text => text.contains("47,300")) == [true, false]

  tab.click("Close")
  tab.click("Remove mark 1")
  tab.click("Compare scans 13 and 14")
  expect tab.texts(css("dialog dd"))[1] == "Not marked on both"
}

test "a stray is filed in the document itself, and not with another scan that's filed there" {
  tab = open_tab("/")
  find_marks(tab, [16, 17, 18, 19, 5, 6, 7, 9])
  expect tab.texts(css("[aria-label='Document 2'] .absent")) == ["1 of 3–4 absent"]
  tab.click("Open scan 24")
  file_in(tab, "2 REPORT OF INSPECTION")
  tab.click("File scan 17 in document 2")
  expect folders(tab)[3] == "2: 5 6 7 8 17 9 24"
}

test "a blank back doesn't hide an absent sheet, and stays in its document" {
  (text, listed, absent) = each(
    ("Page 1 of 3␌␌Ref: SV/91/3⏎Page 3 of 3", "1–3 Proposed Sheet 2 is absent.", "1"),
    ("Page 1 of 2␌␌INVOICE⏎No. 17/91", "1–2 Proposed Sheet 2 is absent.", "1"),
    (
      "Page 1 of 4␌␌Piles are sound.␌␌Ref: SV/91/3⏎Page 4 of 4",
      "1–5 Proposed 1 of sheets 2–3 is absent.",
      "1",
    ),
    ("Page 1 of 2␌␌Ref: SV/91/3⏎Page 2 of 2", "1–3 Proposed", "0"),
  )
  tab = open_text("REPORT⏎Ref: SV/91/3⏎{text}")
  expect rows(tab)[0] == "1 REPORT SV/91/3 {listed}" and tab.texts(css(".totals dd"))[3] == absent
}

test "two sheets with the same counter and text aren't duplicates without a reference" {
  tab = open_text("REPORT⏎Page 1 of 2␌Piles are sound.⏎Page 2 of 2␌Piles are sound.⏎Page 2 of 2")
  expect rows(tab) == [
    "1 REPORT 1–3 Proposed Scans 2 and 3 have the same sheet number, but a reference isn't marked on both.",
  ]
  expect tab.texts(css(".totals dd")) == ["3", "1", "0", "0", "0", "0"]
}

test "a sheet with another total begins a document, and is pointed out if she joins it" {
  tab = open_text(
    "REPORT⏎Ref: SV/91/3⏎Page 1 of 2␌Ref: SV/91/3⏎Page 2 of 2␌Ref: SV/91/3⏎Page 2 of 3"
  )
  expect folders(tab) == ["1: 1 2", "2: 3"]

  for button in ["Open scan 3", "Continues"] { tab.click(button) }
  expect rows(tab) == [
    "1 REPORT SV/91/3 1–3 Proposed Sheet 3 is absent. Scans 2 and 3 have the same sheet number, but different totals.",
  ]
}
