// Which document a letter's mention of an enclosure is taken to mean, read back from the list.
import test_tabs
import ./helpers { attach, open_text, pick, rows }

with test_tabs

const letter = "LETTER⏎Ref: HB/91/7⏎"
const letter_row = "1 LETTER HB/91/7 1 Proposed"
const other_invoices = "{letter}Enc. Invoice No. 17/91␌INVOICE⏎No. 18/91␌INVOICE⏎No. 19/91"

fn lacking(mention: Str) -> Text { "{letter_row} No attachment matches “{mention}”." }

test "other invoices aren't taken for the one that's missing, even if she attaches one" {
  tab = open_text(other_invoices)
  first = lacking("Enc. Invoice No. 17/91")
  expect rows(tab) == [first, "2 INVOICE 18/91 2 Proposed", "3 INVOICE 19/91 3 Proposed"]

  for button in ["Mark", "Open scan 2"] { tab.click(button) }
  attach(tab, "Under 1 LETTER")
  expect rows(tab) == [first, "1.1 INVOICE 18/91 2 Proposed", "2 INVOICE 19/91 3 Proposed"]
}

test "the invoice that's meant is found beyond the others" {
  expect rows(open_text("{other_invoices}␌INVOICE⏎No. 17/91")) == [
    letter_row,
    "1.1 INVOICE 17/91 4 Proposed",
    "2 INVOICE 18/91 2 Proposed",
    "3 INVOICE 19/91 3 Proposed",
  ]
}

test "an annex isn't taken for one with another number" {
  expect rows(open_text("{letter}Enc. Annex No. 2␌ANNEX NO. 1⏎Soundings"))
    == [lacking("Enc. Annex No. 2"), "2 ANNEX NO. 1 2 Proposed"]
}

test "a date's day isn't taken for a reference" {
  expect rows(open_text("{letter}Enc. Survey of 12 April 1991␌INVOICE⏎No. 17/91␌ORDER⏎No. 12")) == [
    lacking("Enc. Survey of 12 April 1991"),
    "2 INVOICE 17/91 2 Proposed",
    "3 ORDER 12 3 Proposed",
  ]
}

test "a document is attached if it has the reference, or if either gives none" {
  (text, attached) = each(
    ("Enc. Order No. 12␌INVOICE⏎No. 17/91␌ORDER⏎No. 12", "1.1 ORDER 12 3 Proposed"),
    ("Enc. Annex No. 2␌ANNEX NO. 2⏎Ref: HB/91/7-B", "1.1 ANNEX NO. 2 HB/91/7-B 2 Proposed"),
    ("Enc. Survey of 12/4/91␌SURVEY⏎Ref: SV/91/3", "1.1 SURVEY SV/91/3 2 Proposed"),
    ("Enc. Invoice No. 17/91␌INVOICE⏎Oak piles", "1.1 INVOICE 2 Proposed"),
  )
  listed = rows(open_text("{letter}{text}"))
  expect listed[..2] == [letter_row, attached] and listed.all(row => row.ends_with("Proposed"))
}

test "references that differ only in their brackets are told apart" {
  text = "{letter}Enc. Notice SV/91/3(a)␌NOTICE⏎Ref: SV/91/3(b)␌NOTICE⏎Ref: SV/91/3(a)"
  expect rows(open_text(text))
    == [letter_row, "1.1 NOTICE SV/91/3(A) 3 Proposed", "2 NOTICE SV/91/3(B) 2 Proposed"]
}

test "a document that two letters mention goes under the later, and the earlier lacks it" {
  mention = "Enc. Invoice No. 17/91"
  text = "{letter}{mention}␌REMINDER⏎Ref: HB/91/8⏎{mention}␌INVOICE⏎No. 17/91"
  expect rows(open_text(text))
    == [lacking(mention), "2 REMINDER HB/91/8 2 Proposed", "2.1 INVOICE 17/91 3 Proposed"]
}

test "a document that comes before the letter isn't attached to it" {
  expect rows(open_text("INVOICE⏎No. 17/91␌{letter}Enc. Invoice No. 17/91")) == [
    "1 INVOICE 17/91 1 Proposed",
    "2 LETTER HB/91/7 2 Proposed No attachment matches “Enc. Invoice No. 17/91”.",
  ]
}

test "a blank back parts a letter from its annex, until it's set aside" {
  tab = open_text("{letter}Enc. Annex A⏎Page 1 of 1␌␌ANNEX A⏎Soundings")
  expect rows(tab) == [lacking("Enc. Annex A"), "2 Untitled 2 Proposed", "3 ANNEX A 3 Proposed"]

  for button in ["Mark", "Open scan 2", "Set aside"] { tab.click(button) }
  expect rows(tab) == [letter_row, "1.1 ANNEX A 3 Proposed", "Blank sheet 2 Unplaced"]
}

test "a schedule of one thing isn't taken for a schedule of another" {
  expect rows(open_text("{letter}Enc. Schedule of dues␌SCHEDULE OF REPAIRS⏎Oak piles"))
    == [lacking("Enc. Schedule of dues"), "2 SCHEDULE OF REPAIRS 2 Proposed"]
}

test "a heading's reference doesn't attach its document from further off" {
  expect rows(open_text("{letter}Enc. Annex No. 2␌INVOICE⏎No. 17/91␌ANNEX NO. 2⏎Soundings"))
    == [lacking("Enc. Annex No. 2"), "2 INVOICE 17/91 2 Proposed", "3 ANNEX NO. 2 3 Proposed"]
}

test "a mention that's on two sheets is reported once" {
  text = "{letter}Enc. Site plan⏎Page 1 of 2␌Ref: HB/91/7⏎Enc. Site plan⏎Page 2 of 2"
  expect rows(open_text(text))
    == ["1 LETTER HB/91/7 1–2 Proposed No attachment matches “Enc. Site plan”."]
}

test "a mention that runs into its reference isn't found, but attaches once she marks it" {
  tab = open_text("{letter}Enc.HB/91/3␌ORDER⏎No. 12␌MEMO⏎Ref: HB/91/3")
  expect rows(tab) == [letter_row, "2 ORDER 12 2 Proposed", "3 MEMO HB/91/3 3 Proposed"]

  tab.click("Mark")
  pick(tab, "Enc.HB/91/3")
  tab.type("Kind of mark 3", "Attachment")
  expect rows(tab) == [letter_row, "1.1 MEMO HB/91/3 3 Proposed", "2 ORDER 12 2 Proposed"]
}
