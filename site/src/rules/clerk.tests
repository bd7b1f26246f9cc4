// A clerk takes random steps on a small box. The claims are about one step at a time, and for any
// proposals. Here the steps follow one another, and real marks make the proposals.
import csv
import ./contents { as_csv, as_text, contents }
import ./decisions { Place, Ruling, is_in_run }
import ./marks { Area, Kind, Mark }
import ./survey { Survey, survey_box }
import ./work { Work }

const box_size = 6
const texts: List<Text> = List.filled(box_size, "")

type Scan = Int where 0 <= it < box_size

table Sign    | kind: Kind | text: Str {
  heading     | :heading   | "Annex A"
  mention     | :mention   | "Annex A"
  reference   | :reference | "A/1"
  other_file  | :reference | "B/2"
  first_sheet | :counter   | "1 of 3"
  last_sheet  | :counter   | "3 of 3"
}

// A document is named by one of its scans, and the step is skipped if that's on the pile.
type Step =
  | mark(Scan, Sign)
  | unmark(Scan)
  | rule(Scan, Ruling)
  | confirm(Scan)
  | reopen(Scan)
  | set_aside(Scan)
  | file_in(Scan, Scan)
  | return_to_run(Scan)

// Takes a step as the page's controls do.
fn take_step(edit work: Work, survey: Survey, step: Step) {
  match step {
    :mark(scan, sign) => {
      area = Area { left: 0, top: 0, right: 9, bottom: Int(sign) }
      work.add_mark(scan, Mark { kind: sign.kind, area, text: sign.text })
    }
    :unmark(scan) => if not work.marks[scan].is_empty() { work.remove_mark(scan, 0) }
    :rule(scan, ruling) => if is_in_run(work.decisions, scan) { work.rule(scan, ruling) }
    :confirm(scan) => if survey.entry_of(scan) is some(entry) { work.confirm(entry.document) }
    :reopen(scan) => if survey.entry_of(scan) is some(entry) { work.reopen(entry.document) }
    :set_aside(scan) => move(edit work, survey, scan, :unplaced)
    :file_in(scan, other) => if is_filing(survey, scan, other)
        and survey.entry_of(other) is some(entry) {
      move(edit work, survey, scan, :filed_with(entry.document.first))
    }
    :return_to_run(scan) => work.place(scan, :in_run)
  }
}

fn move(edit work: Work, survey: Survey, scan: Size, place: Place) {
  if survey.entry_of(scan) is some(entry) {
    work.take_out(entry.document, scan, place)
  } else {
    work.place(scan, place)
  }
}

fn is_filing(survey: Survey, scan: Size, other: Size) -> Bool {
  survey.entry_of(other) is not none and not are_together(survey, scan, other)
}

fn are_together(survey: Survey, one: Size, other: Size) -> Bool {
  survey.entry_of(one) is some(entry) and entry.document.scans.has(other)
}

fn confirmed(survey: Survey) -> List<List<Size>> {
  survey.entries.filter(entry => entry.is_confirmed).map(entry => entry.document.scans)
}

// Calls `check` with each step, and the surveys before and after it.
fn play(steps: [Step], check: fn(Step, Survey, Survey)) -> Work {
  var work = Work(box_size)
  for step in steps {
    before = survey_box(texts, work)
    take_step(edit work, before, step)
    check(step, before, survey_box(texts, work))
  }

  work
}

test "a scan goes on or off the pile only when she moves that scan" (steps: List<Step>) {
  _ = play(steps, (step, before, after) => {
    var pile = copy before.division.unplaced
    match step {
      :set_aside(scan) => if not pile.has(scan) { pile.push(scan) }
      :return_to_run(scan) => pile.retain(it => it != scan)
      :file_in(scan, other) => if is_filing(before, scan, other) { pile.retain(it => it != scan) }
      else => {}
    }

    expect after.division.unplaced == pile.sorted()
  })
}

test "marking leaves what's confirmed, and confirming moves nothing" (steps: List<Step>) {
  _ = play(steps, (step, before, after) => {
    if step is :mark(_, _) | :unmark(_) { expect confirmed(after) == confirmed(before) }
    if step is :confirm(scan) {
      expect after.division == before.division
      expect after.entry_of(scan)?.is_confirmed != false
    }
  })
}

test "taking a scan out changes a confirmed document by that scan alone" (steps: List<Step>) {
  _ = play(steps, (step, before, after) => {
    scan: Size = match step {
      :set_aside(it) => it
      :file_in(it, other) if is_filing(before, it, other) => it
      else => return
    }

    for scans in confirmed(before) {
      is_host = step is :file_in(_, other) and scans.has(other)
      expected = if is_host { (scans + [scan]).sorted() } else { scans.filter(it => it != scan) }
      expect expected.is_empty() or confirmed(after).has(expected)
    }
  })
}

test "a returned scan stays out of a document that was confirmed without it" (
  steps: List<Step>,
  chosen: Scan,
) {
  var work = play(steps, (_, _, _) => {})
  entry = survey_box(texts, work).entry_of(chosen) else return
  if entry.is_confirmed { return }
  run = entry.document.scans.filter(scan => is_in_run(work.decisions, scan))
  work.confirm(entry.document)
  for scan in 0..box_size { work.place(scan, :in_run) }
  between = List.filled_by(run[run.size - 1] - run[0] + 1, at => Size(run[0] + at))
  expect confirmed(survey_box(texts, work)).has(between)
}

// The scans in a text such as "5–9, 17", as they're numbered there.
fn read_scans(text: Str) -> List<Int> {
  text.split_text(", ").list().flat_map(range => {
    ends = range.split_text("–").list().map(end => end.to_int() else panic("it's a number"))
    List.filled_by(ends[ends.size - 1] - ends[0] + 1, at => ends[0] + at)
  })
}

test "each export has every scan once, whatever she writes in a note" (
  steps: List<Step>,
  note: Text,
) {
  var work = play(steps, (_, _, _) => {})
  work.write_note(2, "{note}\nscanned as 1; Confirmed\n\",1")
  rows = contents(survey_box(texts, work), work.notes)

  cells = csv.rows(as_csv(rows), ',')[1..].map(record => csv.unescape_formula(record[4]))
  expect cells.flat_map(cell => read_scans(cell)).sorted() == [1, 2, 3, 4, 5, 6]

  details = as_text("Box 1", rows).lines().filter(line => not line.trim().starts_with("*"))
  expect details.filter_map(line => line.cut_text("scanned as ").1.map(it => Text(it.cut(';').0)))
    == cells
}
