// The contents list: each document followed by its attachments, and then the unplaced scans.
import csv
import fields
import ./findings { Finding }
import ./repeats { original_of }
import ./survey { Entry, Survey }
import ./wording { date_text, scan_ranges }

type Item = document(Entry) | unplaced(Size)

fn Item.scans(self) -> List<Size> {
  match self {
    :document(entry) => entry.document.scans
    :unplaced(scan) => [scan]
  }
}

// Putting the list in order drops nothing and repeats nothing.
fn items(survey: Survey) -> List<Item> {
  claim result.size == survey.entries.size + survey.division.unplaced.size
  claim every entry in survey.entries { result.has(:document(entry)) }
  claim every scan in survey.division.unplaced { result.has(:unplaced(scan)) }

  documents = survey.entries.sorted_by(entry => copy entry.number)
  documents.map(entry => Item.document(entry))
    + survey.division.unplaced.map(scan => Item.unplaced(scan))
}

// `notes` has a line for each thing that was found, and then for each note of the clerk's.
pub data Row {
  number: Text = "",
  depth: Int = 0,
  title: Text,
  reference: Text = "",
  date: Text = "",
  scans: Text,
  status: Text,
  notes: Text,
}

pub Row is fields.Fields

// `notes` has the clerk's note on each scan.
pub fn contents(survey: Survey, notes: [Text]) -> List<Row> {
  items(survey).map(item => {
    hers = item.scans()
      .filter(scan => not notes[scan].is_blank())
      .map(scan => "Scan {scan + 1}: {notes[scan].trim()}")
    match item {
      :document(entry) => document_row(entry, hers)
      :unplaced(scan) => unplaced_row(survey, scan, hers)
    }
  })
}

fn document_row(entry: Entry, hers: List<Text>) -> Row {
  Row {
    number: entry.label(),
    depth: entry.number.size - 1,
    title: entry.title(),
    reference: entry.reference else "",
    date: entry.date.map(date_text) else "",
    scans: scan_ranges(entry.document.scans),
    status: if entry.is_confirmed { "Confirmed" } else { "Proposed" },
    notes: (entry.findings.map(finding => finding.label()) + hers).join("\n"),
  }
}

fn unplaced_row(survey: Survey, scan: Size, hers: List<Text>) -> Row {
  facts = survey.facts[scan]
  var found = List<Text>()
  if original_of(survey.facts, scan) is some(original) {
    found.push(Finding.duplicate(scan, original).label())
  }

  Row {
    title: facts.heading else if facts.text.is_empty() { "Blank sheet" } else { "Loose sheet" },
    reference: facts.reference else "",
    date: facts.date.map(date_text) else "",
    scans: scan_ranges([scan]),
    status: "Unplaced",
    notes: (found + hers).join("\n"),
  }
}

const headings: List<Text> = ["Item", "Title", "Reference", "Date", "Scans", "Status", "Notes"]

// The byte-order mark tells a spreadsheet that the dashes and quotes are UTF-8.
pub fn as_csv(rows: [Row]) -> Text {
  var writer =
    csv.Writer.for_people(',', columns: List.filled(headings.size, csv.ColumnFormat.words))
  writer.write_row(headings)
  for row in rows {
    // A spreadsheet would take a bare 1.10 for a decimal or a date.
    item = if row.number.is_empty() { "" } else { "No. {row.number}" }
    writer.write_row([item, row.title, row.reference, row.date, row.scans, row.status, row.notes])
  }

  "\u{feff}{writer.take_text()}"
}

pub fn as_text(title: Str, rows: [Row]) -> Text {
  var text = "{title}\n"
  for row in rows {
    indent = "    ".repeat(row.depth)
    details = [row.reference, row.date, "scanned as {row.scans}", row.status].filter(
      it => not it.is_empty()
    )
    text.add("\n{indent}{if row.number.is_empty() { "-" } else { row.number }} {row.title}\n")
    text.add("{indent}  {details.join("; ")}\n")
    for note in row.notes.lines() { text.add("{indent}  * {note}\n") }
  }

  text
}
