// The contents list: each document followed by its attachments, and then the unplaced scans.
import csv
import fields
import ./findings { Finding }
import ./repeats { original_of }
import ./survey { Entry, Survey }
import ./wording { date_text, scan_ranges, scans_named }

type Item = document(Entry) | unplaced(Size)

fn Item.scans(self) -> List<Size> {
  match self {
    :document(entry) => entry.document.scans
    :unplaced(scan) => [scan]
  }
}

spec fn Item.times_held(self, scan: Int) -> Int {
  match self {
    :document(entry) => entry.document.scans.count(it => it == scan)
    :unplaced(it) => Int(it == scan)
  }
}

spec fn is_in(survey: Survey, item: Item) -> Bool {
  match item {
    :document(entry) => survey.entries.has(entry)
    :unplaced(scan) => survey.division.unplaced.has(scan)
  }
}

spec fn is_under(item: Item, other: Item) -> Bool {
  item is :document(attachment)
    and other is :document(parent)
    and parent.number.is_prefix_of(attachment.number)
    and parent.number.size < attachment.number.size
}

// Putting the list in order drops nothing, repeats nothing, and puts no attachment above its
// parent.
fn items(survey: Survey) -> List<Item> {
  claim result.size == survey.entries.size + survey.division.unplaced.size
  claim every entry in survey.entries { result.has(:document(entry)) }
  claim every scan in survey.division.unplaced { result.has(:unplaced(scan)) }
  claim result.all(item => is_in(survey, item))
  claim every later in 0..result.size {
    every earlier in 0..later { not is_under(result[earlier], result[later]) }
  }

  claim every scan in 0..survey.facts.size { result.sum(item => item.times_held(scan)) == 1 }

  // The numbers have a consistent order, so sorting puts each before any that extends it.
  prove every a in survey.entries {
    every b in survey.entries {
      every c in survey.entries {
        not (a.number < b.number and b.number < a.number)
          and (not a.number < c.number or a.number < b.number or b.number < c.number)
      }
    }
  }

  entries = survey.entries.sorted_by(entry => copy entry.number)
  entries.map(entry => Item.document(entry))
    + survey.division.unplaced.map(scan => Item.unplaced(scan))
}

// `notes` has a line for each thing that was found, and then for each note of the clerk's.
pub data Row {
  number: Text = "",
  depth: Int = 0,
  title: Text,
  reference: Text = "",
  date: Text = "",
  scans: Text,
  status: Text,
  notes: Text,
}

pub Row is fields.Fields

// `notes` has the clerk's note on each scan.
pub fn contents(survey: Survey, notes: [Text]) -> List<Row> {
  claim names_each_once(result, survey.facts.size)
  claim every row in result {
    any item: Item { is_in(survey, item) and stands_for(row, item) }
  }

  claim if items(survey) returns in_order {
    result.size == in_order.size and every at, item in in_order { stands_for(result[at], item) }
  }

  listed = items(survey)
  var rows = List<Row>()
  for at, item in listed {
    invariant every scan in 0..survey.facts.size {
      rows.sum(row => scans_named(row.scans).count(it => it == scan))
        == listed[..at].sum(it => it.times_held(scan))
    }

    hers = item.scans()
      .filter(scan => not notes[scan].is_blank())
      .map(scan => "Scan {scan + 1}: {notes[scan].trim()}")
    row = match item {
      :document(entry) => document_row(entry, hers)
      :unplaced(scan) => unplaced_row(survey, scan, hers)
    }

    prove every scan in 0..survey.facts.size {
      scans_named(row.scans).count(it => it == scan) == item.times_held(scan)
    }

    rows.push(row)
  }

  rows
}

// Whoever reads down the column of scans finds each scan of the box exactly once.
spec fn names_each_once(rows: [Row], size: Int) -> Bool {
  every scan in 0..size {
    rows.sum(row => scans_named(row.scans).count(it => it == scan)) == 1
  }
}

// A row names just its item's scans, and says "Confirmed" only of a document that is.
spec fn stands_for(row: Row, item: Item) -> Bool {
  match item {
    :document(entry) => scans_named(row.scans) == entry.document.scans.map(scan => Int(scan))
      and row.status == if entry.is_confirmed { "Confirmed" } else { "Proposed" }
    :unplaced(scan) => scans_named(row.scans) == [Int(scan)] and row.status == "Unplaced"
  }
}

fn document_row(entry: Entry, hers: List<Text>) -> Row {
  claim stands_for(result, :document(entry))

  Row {
    number: entry.label(),
    depth: entry.number.size - 1,
    title: entry.title(),
    reference: entry.reference else "",
    date: entry.date.map(date_text) else "",
    scans: scan_ranges(entry.document.scans),
    status: if entry.is_confirmed { "Confirmed" } else { "Proposed" },
    notes: (entry.findings.map(finding => finding.label()) + hers).join("\n"),
  }
}

fn unplaced_row(survey: Survey, scan: Size, hers: List<Text>) -> Row {
  claim stands_for(result, :unplaced(scan))

  facts = survey.facts[scan]
  var found = List<Text>()
  if original_of(survey.facts, scan) is some(original) {
    found.push(Finding.duplicate(scan, original).label())
  }

  Row {
    title: facts.heading else if facts.text.is_empty() { "Blank sheet" } else { "Loose sheet" },
    reference: facts.reference else "",
    date: facts.date.map(date_text) else "",
    scans: scan_ranges([scan]),
    status: "Unplaced",
    notes: (found + hers).join("\n"),
  }
}

const headings: List<Text> = ["Item", "Title", "Reference", "Date", "Scans", "Status", "Notes"]

// The byte-order mark tells a spreadsheet that the dashes and quotes are UTF-8.
pub fn as_csv(rows: [Row]) -> Text {
  // Whatever the titles and notes hold, the file reads back with a record for each row, which has
  // that row's scans and status under their headings.
  spec table = csv.table_of(result.bytes["\u{feff}".size..], ',')
  claim result.starts_with("\u{feff}") and table.size == rows.size + 1
  claim has_cells(table[0], "Scans", "Status")
  claim every at, row in rows { has_cells(table[at + 1], row.scans, row.status) }

  records = [headings] + rows.map(cells_of)
  var writer =
    csv.Writer.for_people(',', columns: List.filled(headings.size, csv.ColumnFormat.words))
  for at, record in records {
    invariant csv.is_written_table(writer.pending_text(), records[..at], ',', true)

    spec before = writer.pending_text()
    writer.write_row(record)
    proof csv.written_table_grows(writer.pending_text(), before, records, at, writer)
  }

  text = writer.take_text()
  proof csv.written_table_reads_back(text, records, ',', true)
  "\u{feff}{text}"
}

spec fn has_cells(record: [List<u8>], scans: Str, status: Str) -> Bool {
  record.size == headings.size
    and csv.reads_back_as(record[4], scans, true)
    and csv.reads_back_as(record[5], status, true)
}

fn cells_of(row: Row) -> List<Text> {
  // A spreadsheet would take a bare 1.10 for a decimal or a date.
  item = if row.number.is_empty() { "" } else { "No. {row.number}" }
  [item, row.title, row.reference, row.date, row.scans, row.status, row.notes]
}

pub fn as_text(title: Str, rows: [Row]) -> Text {
  // Under the title there's a paragraph for each row, in order, and nothing else.
  claim any paragraphs: List<Text> { is_text_of(result, title, paragraphs, rows) }

  var paragraphs = List<Text>()
  for row in rows { paragraphs.push(paragraph_of(row)) }
  "{title}\n{paragraphs.join("")}"
}

spec fn is_text_of(text: Str, title: Str, paragraphs: [Text], rows: [Row]) -> Bool {
  text == "{title}\n" + paragraphs.join("")
    and paragraphs.size == rows.size
    and every at, row in rows { tells_of(paragraphs[at], row) }
}

spec fn tells_of(paragraph: Str, row: Row) -> Bool {
  paragraph.contains("scanned as {row.scans}; {row.status}\n")
}

fn paragraph_of(row: Row) -> Text {
  claim tells_of(result, row)

  indent = "    ".repeat(row.depth)
  number = if row.number.is_empty() { "-" } else { row.number }
  particulars =
    [row.reference, row.date].filter(it => not it.is_empty()).map(it => "{it}; ").join("")
  head = "\n{indent}{number} {row.title}\n{indent}  {particulars}"
  notes = row.notes.lines().map(note => "{indent}  * {note}\n").join("")
  "{head}scanned as {row.scans}; {row.status}\n{notes}"
}
