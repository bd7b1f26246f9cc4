// What's amiss in a document, or worth telling whoever reads the contents list.
import ./absences { Absence, absences_ignore_order, are_absences_of, find_absences }
import ./counters { Counter }
import ./decisions { Decision, is_in_run }
import ./division { Document }
import ./lapses { Lapse }
import ./marks { Facts }
import ./mentions { matches, references_agree }
import ./repeats { Likeness, are_duplicates, compare, lookalike_of, original_of }
import ./summary { Summary }

pub type Finding =
  | absent(Absence)
  // A scan from elsewhere in the box that may be one of the absent sheets.
  | stray(scan: Size)
  | filed(scan: Size)
  | out_of_order
  | duplicate(scan: Size, original: Size)
  | lookalike(scan: Size, other: Size, likeness: Likeness)
  | no_attachment(mention: Text)
  | lapsed(Lapse)

pub fn Finding.label(self) -> Text {
  match self {
    :absent(absence) => "{absence.label()}."
    :stray(scan) => "Scan {scan + 1} may be an absent sheet."
    :filed(scan) => "Scan {scan + 1} was filed here from elsewhere in the box."
    :out_of_order => "The sheets were scanned out of order."
    :duplicate(scan, original) => "Scan {scan + 1} duplicates scan {original + 1}."
    :lookalike(scan, other, likeness) =>
      "Scans {other + 1} and {scan + 1} have the same sheet number, but {difference(likeness)}."
    :no_attachment(mention) => "No attachment matches “{mention}”."
    :lapsed(lapse) => "{lapse.label()}."
  }
}

fn difference(likeness: Likeness) -> Str {
  match likeness {
    :other_counter => "different totals"
    :no_reference => "a reference isn't marked on both"
    :other_reference => "different references"
    :other_text => "different text"
    :duplicate => panic("a lookalike is never a duplicate")
  }
}

// `attached` has the documents that are directly under this one, and `loose` has the scans that
// may have strayed from theirs.
pub fn find_findings(
  facts: [Facts],
  decisions: [Decision],
  scans: [Size],
  summary: Summary,
  attached: [Summary],
  loose: [Size],
) -> List<Finding> {
  claim result.all(finding => is_fair(facts, finding))
  claim reports_absences(facts, scans, result)

  // However they came to be attached, documents with other references hide no missing enclosure.
  claim every mention in summary.mentions {
    if not attached.any(it => references_agree(mention, it)) { result.has(:no_attachment(mention)) }
  }

  absent_findings(facts, decisions, scans, summary, loose)
    + order_findings(facts, decisions, scans)
    + repeat_findings(facts, scans)
    + attachment_findings(summary, attached)
}

fn absent_findings(
  facts: [Facts],
  decisions: [Decision],
  scans: [Size],
  summary: Summary,
  loose: [Size],
) -> List<Finding> {
  claim result.all(finding => finding is :absent(_) | :stray(_))
  claim reports_absences(facts, scans, result)

  elsewhere = loose.filter(scan => not scans.has(scan))
  sheets = scans.filter(scan => facts[scan].may_be_sheet())
  counters =
    sheets.sorted_by(scan => not is_in_run(decisions, scan)).map(scan => facts[scan].counter)
  absences = find_absences(counters, sheets.count(scan => is_in_run(decisions, scan)))
  proof absences_ignore_order(counters, counters_of(facts, scans), absences)

  var findings = List<Finding>()
  for at, absence in absences {
    invariant absences_in(findings) == absences[..at]

    findings.push(:absent(absence))
    strays = elsewhere
      .filter(scan => would_fill(facts[scan], summary, absence))
      .map(scan => Finding.stray(scan))
    proof adds_no_absence(findings, strays)
    findings.append(strays)
  }

  findings
}

// The findings give the absent sheets of just these scans, going by all of their counters.
pub spec fn reports_absences(facts: [Facts], scans: [Size], findings: [Finding]) -> Bool {
  are_absences_of(counters_of(facts, scans), absences_in(findings))
}

// A blank scan isn't among them, so it can't be taken for a sheet that has no counter.
spec fn counters_of(facts: [Facts], scans: [Size]) -> [Counter?] {
  scans
    .filter(scan => facts.get(scan)?.counter is not none or facts.get(scan)?.text != "")
    .map(scan => facts.get(scan)?.counter)
}

pub spec fn absences_in(findings: [Finding]) -> [Absence] {
  findings.flat_map(finding => if finding is :absent(absence) { [absence] } else { [] })
}

proof fn adds_no_absence(findings: [Finding], more: [Finding]) {
  require more.all(finding => finding is not :absent(_))
  claim absences_in(findings + more) == absences_in(findings)
}

fn order_findings(facts: [Facts], decisions: [Decision], scans: [Size]) -> List<Finding> {
  claim result.all(finding => finding is :filed(_) | :out_of_order)

  var findings =
    scans.filter(scan => not is_in_run(decisions, scan)).map(scan => Finding.filed(scan))
  if is_shuffled(facts, scans.filter(scan => is_in_run(decisions, scan))) {
    findings.push(:out_of_order)
  }

  findings
}

// The scans that no other sheet of their document shares a reference with.
pub fn loose_scans(facts: [Facts], documents: [Document]) -> List<Size> {
  List.filled_by(facts.size, scan => Size(scan)).filter(scan => {
    home = documents.first_where(document => document.scans.has(scan)) else return true
    home.scans.all(other => other == scan or facts[other].reference != facts[scan].reference)
  })
}

fn would_fill(scan: Facts, summary: Summary, absence: Absence) -> Bool {
  scan.reference is not none
    and scan.reference == summary.reference
    and scan.counter is some(counter)
    and absence.covers(counter.number)
}

// A number that comes round again is a repeat, and says nothing about the order.
fn is_shuffled(facts: [Facts], scans: [Size]) -> Bool {
  var seen = List<Int>()
  for scan in scans {
    number = facts[scan].counter?.number else continue
    if not seen.has(number) { seen.push(number) }
  }

  seen != seen.sorted()
}

fn repeat_findings(facts: [Facts], scans: [Size]) -> List<Finding> {
  claim result.all(finding => finding is :duplicate(_, _) | :lookalike(_, _, _))
  claim result.all(finding => is_fair(facts, finding))

  var findings = List<Finding>()
  for scan in scans {
    if original_of(facts, scan) is some(original) { findings.push(:duplicate(scan, original)) }
    if lookalike_of(facts, scans, scan) is some(other) {
      findings.push(:lookalike(scan, other, compare(facts[other], facts[scan])))
    }
  }

  findings
}

// A finding never calls two scans duplicates unless they are.
pub spec fn is_fair(facts: [Facts], finding: Finding) -> Bool {
  if finding is :duplicate(scan, original) {
    original < scan < facts.size and are_duplicates(facts[original], facts[scan])
  }
}

fn attachment_findings(summary: Summary, attached: [Summary]) -> List<Finding> {
  unanswered = summary.mentions.filter(mention => not attached.any(it => matches(mention, it)))
  unanswered.map(mention => Finding.no_attachment(mention))
}
