import ./survey { survey_box }
import ./work { Work }

// Each scan is a document of its own.
fn cut_apart(size: Size) -> Work {
  var work = Work(size)
  for scan in 0..size { work.rule(scan, :cut) }
  work
}

fn rows_for(work: Work) -> List<Row> {
  contents(survey_box(List.filled(work.size(), ""), work), work.notes)
}

test "an attachment is listed under its parent, wherever it lies, and 10 comes after 9" {
  var work = cut_apart(12)
  work.attach(11, :under(0))
  work.place(3, :unplaced)
  expect rows_for(work).map(row => "{row.number}:{row.scans}")
    == ["1:1", "1.1:12", "2:2", "3:3", "4:5", "5:6", "6:7", "7:8", "8:9", "9:10", "10:11", ":4"]
}

test "joining two documents keeps the notes on both" {
  var work = cut_apart(2)
  work.write_note(0, "Torn")
  work.write_note(1, " Stained ")
  work.rule(1, :joined)
  expect rows_for(work).map(row => row.notes) == ["Scan 1: Torn\nScan 2: Stained"]
}

test "the text has attachments indented, and notes under their documents" {
  var work = cut_apart(3)
  work.attach(1, :under(0))
  work.write_note(1, "Torn")
  work.place(2, :unplaced)
  expect as_text("Box 1", rows_for(work)) == """
    Box 1

    1 Untitled
      scanned as 1; Confirmed

        1.1 Untitled
          scanned as 2; Confirmed
          * Scan 2: Torn

    - Blank sheet
      scanned as 3; Unplaced

    """
}

test "a spreadsheet gets quotes and line breaks intact, and no formulas" {
  row = Row {
    number: "1.10",
    title: "=SUM(A1)",
    scans: "1, 3",
    status: "Proposed",
    notes: "\"a\"\nb",
  }

  cells = csv.rows(as_csv([row]), ',')[1]
  expect not cells[1].starts_with("=")
  expect cells.map(cell => csv.unescape_formula(cell))
    == ["No. 1.10", "=SUM(A1)", "", "", "1, 3", "Proposed", "\"a\"\nb"]
}
