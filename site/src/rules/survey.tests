import ../samples { mark_of }
import ./decisions { Place }
import ./marks { Kind }

// Each scan is given as its text, its reference and its counter.
fn marked(scans: [(Str, Str, Str)]) -> (List<Text>, Work) {
  var work = Work(scans.size)
  for scan, (_, reference, counter) in scans {
    add(edit work, scan, :reference, reference)
    add(edit work, scan, :counter, counter)
  }

  (scans.map(scan => Text(scan.0)), work)
}

fn add(edit work: Work, scan: Size, kind: Kind, text: Str) {
  work.add_mark(scan, mark_of(kind, text, spot: work.marks[scan].size))
}

fn findings(texts: [Text], work: Work) -> List<List<Text>> {
  survey_box(texts, work).entries.map(entry => entry.findings.map(finding => finding.label()))
}

test "a stray sheet splits one document, until it's filed with the one that lacks it" {
  (texts, start) = marked([("", "A", "1/2"), ("", "B", "1/2"), ("", "A", "2/2"), ("", "B", "2/2")])
  var work = start
  expect findings(texts, work).size == 4
  expect findings(texts, work)[0] == ["Sheet 2 is absent.", "Scan 3 may be an absent sheet."]

  work.place(2, :filed_with(0))
  expect findings(texts, work) == [["Scan 3 was filed here from elsewhere in the box."], []]
}

test "a repeat isn't out of order, but a swap is" {
  (texts, work) = marked([("x", "A", "1/3"), ("z", "A", "3/3"), ("y", "A", "2/3")])
  expect findings(texts, work) == [["The sheets were scanned out of order."]]

  (twice, more_work) = marked([("x", "A", "1/2"), ("y", "A", "2/2"), ("x", "A", "1/2")])
  expect findings(twice, more_work) == [["Scan 3 duplicates scan 1."]]
}

test "a mention is reported until an attachment answers it" {
  (texts, start) = marked([("", "A", "1/1"), ("", "B", "1/1")])
  var work = start
  add(edit work, 0, :mention, "Annex A")
  expect findings(texts, work) == [["No attachment matches “Annex A”."], []]

  add(edit work, 1, :heading, "Annex A")
  expect findings(texts, work) == [[], []]
  expect survey_box(texts, work).entries.map(entry => entry.label()) == ["1", "1.1"]
}

test "confirming a document leaves its neighbors as proposals" {
  (texts, start) =
    marked([("", "A", "1"), ("", "B", "1"), ("", "B", "2"), ("", "C", "1"), ("", "C", "2")])
  var work = start
  work.confirm(survey_box(texts, work).entries[0].document)
  expect survey_box(texts, work).entries.map(entry => entry.is_confirmed) == [true, false, false]
}

test "sheets that lie together aren't offered to the stray that they lack" {
  (texts, work) = marked([("", "A", "1/3"), ("", "A", "2/3"), ("", "B", "1/1"), ("", "A", "3/3")])
  expect findings(texts, work)
    == [["Sheet 3 is absent.", "Scan 4 may be an absent sheet."], [], ["Sheets 1–2 are absent."]]
}

test "a document that has only filed scans left keeps its attachment" {
  (texts, start) = marked([("", "A", "1"), ("", "B", "1"), ("", "C", "1"), ("", "D", "1")])
  var work = start
  work.place(3, :filed_with(1))
  work.attach(2, :under(1))
  work.take_out(Document { first: 1, scans: [1, 3] }, 1, each(Place.unplaced, :filed_with(0)))
  entries = survey_box(texts, work).entries
  expect entries.map(entry => entry.label()) == ["1", "2", "2.1"]
  expect entries[1].document.scans == [3]
}

type Front = counted | uncounted | lost
type Back = not_scanned | blank | blank_and_filed

test "as many sheets are reported as were lost, whichever blank backs were scanned" (
  first_back: Back,
  sheets: [(Front, Back); 5],
) {
  var scans = List<(Str, Str, Str)>(), filed = List<Size>()
  counters = ["1/6", "2/6", "3/6", "4/6", "5/6", "6/6"]
  for at, (front, back) in List.filled(1, (Front.counted, first_back)) + sheets[..] {
    if front is not :lost {
      scans.push(("x", "A", if front is :counted { counters[at] } else { "" }))
    }

    if back is :blank_and_filed { filed.push(scans.size) }
    if back is not :not_scanned { scans.push(("", "", "")) }
  }

  (texts, start) = marked(scans)
  var work = start
  for scan in 1..scans.size { work.rule(scan, :joined) }
  for scan in filed { work.place(scan, :filed_with(0)) }
  survey = survey_box(texts, work)
  expect survey.entries.map(entry => entry.document.scans.size) == [scans.size]
  expect survey.absent_count() == sheets.count(((front, _)) => front is :lost)
}
