// A clerk takes random steps on a small box. The claims are about one step at a time, and for any
// proposals. Here the steps follow one another, and real marks make the proposals.
import csv
import ../boxes/box_file { SavedBox, read_file, write_saved }
import ../samples { mark_of }
import ./choice { Attachment }
import ./choosing { choose_attachment }
import ./contents { as_csv, as_text, contents }
import ./decisions { Place, Ruling, is_in_run }
import ./lapses { Lapse }
import ./marks { Kind }
import ./moving { move_scan }
import ./survey { Entry, Survey, survey_box }
import ./work { Work }

const box_size = 6
const texts: List<Text> = List.filled(box_size, "")

type Scan = Int where 0 <= it < box_size

table Sign    | kind: Kind | text: Str {
  heading     | :heading   | "Annex A"
  mention     | :mention   | "Annex A"
  reference   | :reference | "A/1"
  other_file  | :reference | "B/2"
  first_sheet | :counter   | "1 of 3"
  last_sheet  | :counter   | "3 of 3"
}

type Choice = as_proposed | alone | under(Scan)

fn attachment_for(choice: Choice) -> Attachment {
  match choice {
    :as_proposed => :as_proposed
    :alone => :alone
    :under(scan) => :under(scan)
  }
}

// A document is named by one of its scans, and the step is skipped if that's on the pile.
type Step =
  | mark(Scan, Sign)
  | unmark(Scan)
  | rule(Scan, Ruling)
  | confirm(Scan)
  | reopen(Scan)
  | set_aside(Scan)
  | file_in(Scan, Scan)
  | return_to_run(Scan)
  | attach(Scan, Choice)
  | apply(Scan)
  | drop(Scan)

// Takes a step as the page's controls do.
fn take_step(edit work: Work, survey: Survey, step: Step) {
  match step {
    :mark(scan, sign) => work.add_mark(scan, mark_of(sign.kind, sign.text, spot: Int(sign)))
    :unmark(scan) => if not work.marks[scan].is_empty() { work.remove_mark(scan, 0) }
    :rule(scan, ruling) => if is_in_run(work.decisions, scan) { work.rule(scan, ruling) }
    :confirm(scan) => if survey.entry_of(scan) is some(entry) { work.confirm(entry.document) }
    :reopen(scan) => if survey.entry_of(scan) is some(entry) { work.reopen(entry.document) }
    :set_aside(scan) => move_scan(edit work, texts, scan, :unplaced)
    :file_in(scan, other) => if is_filing(survey, scan, other)
        and survey.entry_of(other) is some(entry) {
      move_scan(edit work, texts, scan, :filed_with(entry.document.first))
    }
    :return_to_run(scan) => move_scan(edit work, texts, scan, :in_run)
    :attach(scan, choice) => if survey.entry_of(scan) is some(entry) {
      choose_attachment(edit work, texts, entry.document, attachment_for(choice))
    }
    :apply(scan) => if survey.entry_of(scan) is some(entry)
        and lapses_of(entry).any(lapse => lapse.scan == scan and lapse.can_apply()) {
      work.apply_choice(entry.document.first, scan)
    }
    :drop(scan) => if survey.entry_of(scan) is some(entry)
        and lapses_of(entry).any(lapse => lapse.scan == scan) {
      work.drop_choice(scan)
    }
  }
}

fn lapses_of(entry: Entry) -> List<Lapse> {
  entry.findings.filter_map(finding => if finding is :lapsed(lapse) { some(lapse) } else { none })
}

fn is_filing(survey: Survey, scan: Size, other: Size) -> Bool {
  survey.entry_of(other) is not none and not are_together(survey, scan, other)
}

fn are_together(survey: Survey, one: Size, other: Size) -> Bool {
  survey.entry_of(one) is some(entry) and entry.document.scans.has(other)
}

fn confirmed(survey: Survey) -> List<List<Size>> {
  survey.entries.filter(entry => entry.is_confirmed).map(entry => entry.document.scans)
}

// Calls `check` with each step, and the surveys before and after it.
fn play(steps: [Step], check: fn(Step, Survey, Survey)) -> Work {
  var work = Work(box_size)
  for step in steps {
    before = survey_box(texts, work)
    take_step(edit work, before, step)
    check(step, before, survey_box(texts, work))
  }

  work
}

test "a scan goes on or off the pile only when she moves that scan" (steps: List<Step>) {
  _ = play(steps, (step, before, after) => {
    var pile = copy before.division.unplaced
    match step {
      :set_aside(scan) => if not pile.has(scan) { pile.push(scan) }
      :return_to_run(scan) => pile.retain(it => it != scan)
      :file_in(scan, other) => if is_filing(before, scan, other) { pile.retain(it => it != scan) }
      else => {}
    }

    expect after.division.unplaced == pile.sorted()
  })
}

test "marking leaves what's confirmed, and confirming moves nothing" (steps: List<Step>) {
  _ = play(steps, (step, before, after) => {
    if step is :mark(_, _) | :unmark(_) { expect confirmed(after) == confirmed(before) }
    if step is :confirm(scan) {
      expect after.division == before.division
      expect after.entry_of(scan)?.is_confirmed != false
    }
  })
}

test "taking a scan out changes a confirmed document by that scan alone" (steps: List<Step>) {
  _ = play(steps, (step, before, after) => {
    scan: Size = match step {
      :set_aside(it) => it
      :file_in(it, other) if is_filing(before, it, other) => it
      else => return
    }

    for scans in confirmed(before) {
      is_host = step is :file_in(_, other) and scans.has(other)
      expected = if is_host { (scans + [scan]).sorted() } else { scans.filter(it => it != scan) }
      expect expected.is_empty() or confirmed(after).has(expected)
    }
  })
}

test "a returned scan stays out of a document that was confirmed without it" (
  steps: List<Step>,
  chosen: Scan,
) {
  var work = play(steps, (_, _, _) => {})
  entry = survey_box(texts, work).entry_of(chosen) else return
  if entry.is_confirmed { return }
  run = entry.document.scans.filter(scan => is_in_run(work.decisions, scan))
  work.confirm(entry.document)
  for scan in 0..box_size { move_scan(edit work, texts, scan, :in_run) }
  between = List.filled_by(run[run.size - 1] - run[0] + 1, at => Size(run[0] + at))
  expect confirmed(survey_box(texts, work)).has(between)
}

// A box of two confirmed documents: scan 0, and the three scans from 1. The rest are on the pile.
fn letter_and_annex() -> Work {
  var work = Work(box_size)
  for scan in [4, 5] { move_scan(edit work, texts, scan, :unplaced) }
  work.rule(1, :cut)
  work.confirm(survey_box(texts, work).entries[1].document)
  work
}

type AnnexScan = Int where 1 <= it <= 3
type AnnexStep = set_aside(AnnexScan) | return_to_run(AnnexScan) | attach | detach | leave_to_marks

test "a choice that she makes while the first scan is away outranks both earlier ones" {
  var work = letter_and_annex()
  for scan in [1, 2] { work.attach(scan, :alone) }
  move_scan(edit work, texts, 1, :unplaced)
  work.attach(2, :under(0))
  move_scan(edit work, texts, 1, :in_run)
  annex = survey_box(texts, work).entries[1]
  expect annex.label() == "1.1" and annex.findings.is_empty()
}

test "a document is where she last attached it, whichever of its scans come and go" (
  steps: List<AnnexStep>,
) {
  var work = letter_and_annex(), is_attached = false
  for step in steps {
    annex = survey_box(texts, work).entries[1].document
    match step {
      :set_aside(scan) => if annex.scans.size > 1 { move_scan(edit work, texts, scan, :unplaced) }
      :return_to_run(scan) => move_scan(edit work, texts, scan, :in_run)
      :attach => work.attach(annex.first, :under(0))
      :detach => work.attach(annex.first, :alone)
      :leave_to_marks => work.attach(annex.first, :as_proposed)
    }

    if step is not :set_aside(_) | :return_to_run(_) { is_attached = step is :attach }
    expect survey_box(texts, work).entries[1].label() == if is_attached { "1.1" } else { "2" }
  }
}

test "a choice for the whole document outranks one that attached a part to the rest" {
  var work = letter_and_annex()
  work.attach(2, :under(1))
  work.attach(1, :under(0))
  move_scan(edit work, texts, 1, :unplaced)
  annex = survey_box(texts, work).entries[1]
  expect annex.label() == "1.1" and annex.findings.is_empty()
}

test "a choice isn't within its document just because the scan that it names is filed there" {
  var work = letter_and_annex()
  work.attach(2, :under(0))
  work.attach(1, :alone)
  move_scan(edit work, texts, 4, :filed_with(0))
  move_scan(edit work, texts, 0, :filed_with(1))
  move_scan(edit work, texts, 1, :unplaced)
  expect survey_box(texts, work).entries.map(entry => entry.label()) == ["1", "1.1"]
}

test "a document whose scans all leave and return, in any order, is still attached" (
  leaving: List<AnnexScan>,
  returning: List<AnnexScan>,
  lapsed_on: AnnexScan?,
) {
  var work = letter_and_annex()
  if lapsed_on is some(scan) { work.attach(scan, :alone) }
  work.attach(1, :under(0))
  for scan in leaving + [1, 2, 3] { move_scan(edit work, texts, scan, :unplaced) }
  for scan in returning + [1, 2, 3] { move_scan(edit work, texts, scan, :in_run) }
  expect survey_box(texts, work).entries[1].label() == "1.1"
}

test "scans that leave a document and return leave no trace in the work" (
  leaving: [AnnexScan; 2],
  is_reversed: Bool,
) {
  var work = letter_and_annex()
  work.attach(1, :under(0))
  move_scan(edit work, texts, 4, :filed_with(1))
  move_scan(edit work, texts, 5, :in_run)
  work.attach(5, :under(1))

  before = copy work
  for scan in leaving { move_scan(edit work, texts, scan, :unplaced) }
  for scan in if is_reversed { leaving.reversed() } else { leaving.map(it => it) } {
    move_scan(edit work, texts, scan, :in_run)
  }

  expect work == before
}

// Random steps seldom leave several choices in one document. These cut the box apart, make a choice
// for each scan, and then rule on each gap again.
fn choose_then_rule(start: [(Choice, Ruling)]) -> List<Step> {
  var steps = List.filled_by(box_size, scan => Step.rule(scan, :cut))
  for scan, (choice, _) in start { steps.push(:attach(scan, choice)) }
  for scan, (_, ruling) in start { steps.push(:rule(scan, ruling)) }
  steps
}

// The document that a choice means by this scan.
fn named_by(survey: Survey, scan: Int) -> Entry? {
  survey.entries.first_where(entry => entry.document.first == scan) else survey.entry_of(scan)
}

// What she has to be told about the choice on a scan of this entry, if anything.
fn warning_for(survey: Survey, entry: Entry, scan: Size, attachment: Attachment) -> Text? {
  parent = entry.parent.map(at => survey.entries[at])
  done = match attachment {
    :as_proposed => return none
    :alone => if parent is none { return none } else { "set on its own by hand" }
    :under(named) => match named_by(survey, named) {
      none => "attached by hand to scan {named + 1}"
      some(other) if other == entry or other == parent => return none
      some(other) => "attached by hand to document {other.label()}"
    }
  }

  "Scan {scan + 1} was {done}, and that no longer holds."
}

test "each choice in the run is either in effect or pointed out in the list" (
  start: [(Choice, Ruling); box_size],
  steps: List<Step>,
) {
  work = play(choose_then_rule(start) + steps, (_, _, _) => {})
  survey = survey_box(texts, work)
  for row in contents(survey, work.notes) {
    expected = match survey.entries.first_where(entry => entry.label() == row.number) {
      none => List<Text>()
      some(entry) => entry.document.scans
        .filter(scan => is_in_run(work.decisions, scan))
        .filter_map(
          scan => warning_for(survey, entry, scan, work.decisions[scan].choice.attachment)
        )
    }

    expect row.notes.lines().map(it => Text(it)).filter(it => it.contains("by hand")) == expected
  }
}

// Whether a step answers the choice on a scan, or puts another of hers in its place.
fn replaces(step: Step, work: Work, survey: Survey, scan: Size) -> Bool {
  match step {
    :attach(other, _) => are_together(survey, scan, other)
    :apply(other) => scan == other or survey.entry_of(other)?.document.first == scan
    :drop(other) => scan == other
    // A document's own choice outranks one that only attached a part of it to the rest.
    :set_aside(moved) | :file_in(moved, _) => survey.entry_of(scan)?.document.first == moved
      and work.decisions[moved].choice.attachment is not :as_proposed
      and work.decisions[scan].choice.attachment is :under(named)
      and are_together(survey, scan, named)
    else => false
  }
}

// A choice may come to name another scan of the same document, but never its own scan.
fn is_same_choice(was: Attachment, now: Attachment, scan: Size, surveys: [Survey]) -> Bool {
  was == now
    or (was is :under(named)
      and now is :under(renamed)
      and (renamed != scan or named > scan)
      and surveys.any(survey => are_together(survey, named, renamed)))
}

test "a choice is kept until she replaces it, or takes its scan out of the run" (
  start: [(Choice, Ruling); box_size],
  steps: List<Step>,
) {
  var work = Work(box_size)
  for step in choose_then_rule(start) + steps {
    (earlier, before) = (copy work, survey_box(texts, work))
    take_step(edit work, before, step)
    after = survey_box(texts, work)
    for scan, was in earlier.decisions {
      if was.choice.attachment is :as_proposed or replaces(step, earlier, before, scan) { continue }
      if was.place is not :in_run or not is_in_run(work.decisions, scan) { continue }

      // A scan that returns to begin the document may take its choice over.
      first = after.entry_of(scan)?.document.first else panic("it's in the run")
      is_taken_over =
        step == :return_to_run(first) and work.decisions[scan].choice.attachment is :as_proposed
      holder = if is_taken_over and was.choice.attachment != :under(first) { first } else { scan }
      expect is_same_choice(
        was.choice.attachment,
        work.decisions[holder].choice.attachment,
        holder,
        [before, after],
      )
    }
  }
}

test "a first scan that leaves and returns applies no choice, and drops none" (
  start: [(Choice, Ruling); box_size],
  steps: List<Step>,
) {
  work = play(choose_then_rule(start) + steps, (_, _, _) => {})
  before = survey_box(texts, work)
  for document in before.division.documents {
    if not is_in_run(work.decisions, document.first) { continue }
    var moved = copy work
    for place in [Place.unplaced, :in_run] { move_scan(edit moved, texts, document.first, place) }
    expect survey_box(texts, moved).entries == before.entries
  }
}

test "an answer settles its choice, and changes no document's scans or standing" (
  start: [(Choice, Ruling); box_size],
  steps: List<Step>,
) {
  work = play(choose_then_rule(start) + steps, (_, _, _) => {})
  before = survey_box(texts, work)
  for at, entry in before.entries {
    for lapse in lapses_of(entry) {
      var applying = copy work, dropping = copy work
      applying.apply_choice(entry.document.first, lapse.scan)
      dropping.drop_choice(lapse.scan)
      (applied, dropped) = (survey_box(texts, applying), survey_box(texts, dropping))
      for after in [applied, dropped] {
        expect after.division == before.division and confirmed(after) == confirmed(before)
      }

      // Applying is offered just when it would put the document there.
      attachment = work.decisions[lapse.scan].choice.attachment
      warning = warning_for(applied, applied.entries[at], lapse.scan, attachment)
      expect lapse.can_apply() == (warning is none)
      expect lapses_of(dropped.entries[at]).all(other => other.scan != lapse.scan)
    }
  }
}

test "the menu answers a document's lapsed choices, and keeps those that agree with it" (
  start: [(Choice, Ruling); box_size],
  steps: List<Step>,
  picked: Scan,
) {
  work = play(choose_then_rule(start) + steps, (_, _, _) => {})
  before = survey_box(texts, work)
  entry = before.entry_of(picked) else return
  earlier = before.division.documents.filter(other => other.first < entry.document.first)
  for attachment in earlier.map(other => Attachment.under(other.first)) + [:as_proposed, :alone] {
    var chosen = copy work
    choose_attachment(edit chosen, texts, entry.document, attachment)
    after = survey_box(texts, chosen)
    now = after.entry_of(picked) else panic("a choice moves no scan")
    expect lapses_of(now).is_empty()
      and chosen.decisions[entry.document.first].choice.attachment == attachment
    for scan in entry.document.scans.filter(it => it != entry.document.first) {
      was = work.decisions[scan].choice.attachment
      is_answered = is_in_run(work.decisions, scan)
        and (warning_for(before, entry, scan, was) is not none
          or warning_for(after, now, scan, was) is not none)
      expect chosen.decisions[scan].choice.attachment
        == if is_answered { Attachment.as_proposed } else { was }
    }
  }
}

// The scans in a text such as "5–9, 17", as they're numbered there.
fn read_scans(text: Str) -> List<Int> {
  text.split_text(", ").list().flat_map(range => {
    ends = range.split_text("–").list().map(end => end.to_int() else panic("it's a number"))
    List.filled_by(ends[ends.size - 1] - ends[0] + 1, at => ends[0] + at)
  })
}

test "each export has every scan once, whatever she writes in a note" (
  steps: List<Step>,
  note: Text,
) {
  var work = play(steps, (_, _, _) => {})
  work.write_note(2, "{note}\nscanned as 1; Confirmed\n\",1")
  rows = contents(survey_box(texts, work), work.notes)

  cells = csv.rows(as_csv(rows), ',')[1..].map(record => csv.unescape_formula(record[4]))
  expect cells.flat_map(cell => read_scans(cell)).sorted() == [1, 2, 3, 4, 5, 6]

  details = as_text("Box 1", rows).lines().filter(line => not line.trim().starts_with("*"))
  expect details.filter_map(line => line.cut_text("scanned as ").1.map(it => Text(it.cut(';').0)))
    == cells
}

test "whatever she has done can be handed on in a file" (steps: List<Step>, note: Text) {
  var work = play(steps, (_, _, _) => {})
  work.write_note(2, note)
  lines: List<Text> = ["a"]
  saved = SavedBox { name: "a", source: :recognized(List.filled(box_size, lines)), work }
  expect read_file("a.box", write_saved(saved)) == saved
}
