// Which document a letter's mention of an enclosure is taken to mean, read back from the list.
import test_tabs
import ./helpers { attach, open_text, rows }

with test_tabs

const letter = "LETTER⏎Ref: HB/91/7⏎"
const letter_row = "1 LETTER HB/91/7 1 Proposed"
const other_invoices = "{letter}Enc. Invoice No. 17/91␌INVOICE⏎No. 18/91␌INVOICE⏎No. 19/91"

fn lacking(mention: Str) -> Text { "{letter_row} No attachment matches “{mention}”." }

test "other invoices aren't taken for the one that's missing, even if she attaches one" {
  tab = open_text(other_invoices)
  first = lacking("Enc. Invoice No. 17/91")
  expect rows(tab) == [first, "2 INVOICE 18/91 2 Proposed", "3 INVOICE 19/91 3 Proposed"]

  for button in ["Mark", "Open scan 2"] { tab.click(button) }
  attach(tab, "Under 1 LETTER")
  expect rows(tab) == [first, "1.1 INVOICE 18/91 2 Proposed", "2 INVOICE 19/91 3 Proposed"]
}

test "the invoice that's meant is found beyond the others" {
  expect rows(open_text("{other_invoices}␌INVOICE⏎No. 17/91")) == [
    letter_row,
    "1.1 INVOICE 17/91 4 Proposed",
    "2 INVOICE 18/91 2 Proposed",
    "3 INVOICE 19/91 3 Proposed",
  ]
}

test "an annex isn't taken for one with another number" {
  expect rows(open_text("{letter}Enc. Annex No. 2␌ANNEX NO. 1⏎Soundings"))
    == [lacking("Enc. Annex No. 2"), "2 ANNEX NO. 1 2 Proposed"]
}

test "a date's day isn't taken for a reference" {
  expect rows(open_text("{letter}Enc. Survey of 12 April 1991␌INVOICE⏎No. 17/91␌ORDER⏎No. 12")) == [
    lacking("Enc. Survey of 12 April 1991"),
    "2 INVOICE 17/91 2 Proposed",
    "3 ORDER 12 3 Proposed",
  ]
}

test "a document is attached if it has the reference, or if either gives none" {
  (text, attached) = each(
    ("Enc. Order No. 12␌INVOICE⏎No. 17/91␌ORDER⏎No. 12", "1.1 ORDER 12 3 Proposed"),
    ("Enc. Annex No. 2␌ANNEX NO. 2⏎Ref: HB/91/7-B", "1.1 ANNEX NO. 2 HB/91/7-B 2 Proposed"),
    ("Enc. Survey of 12/4/91␌SURVEY⏎Ref: SV/91/3", "1.1 SURVEY SV/91/3 2 Proposed"),
    ("Enc. Invoice No. 17/91␌INVOICE⏎Oak piles", "1.1 INVOICE 2 Proposed"),
  )
  listed = rows(open_text("{letter}{text}"))
  expect listed[..2] == [letter_row, attached] and listed.all(row => row.ends_with("Proposed"))
}

test "references that differ only in their brackets are told apart" {
  text = "{letter}Enc. Notice SV/91/3(a)␌NOTICE⏎Ref: SV/91/3(b)␌NOTICE⏎Ref: SV/91/3(a)"
  expect rows(open_text(text))
    == [letter_row, "1.1 NOTICE SV/91/3(A) 3 Proposed", "2 NOTICE SV/91/3(B) 2 Proposed"]
}
