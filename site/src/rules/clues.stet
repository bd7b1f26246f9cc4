// Weighs the marks on either side of each gap, to propose whether a document begins there.
import ./counters { Counter }
import ./decisions { Decision, Ruling, is_in_run, ruling_before }
import ./division { begins_document }
import ./marks { Facts }
import ./repeats { compare }
import ./words { plain_words }

// A positive weight speaks for a boundary, and a negative one against it.
pub table Clue    | weight: Int | label: Str {
  other_reference | 6           | "The reference changes"
  first_sheet     | 5           | "The counter starts at 1"
  heading         | 3           | "It has a heading"
  other_total     | 3           | "The counter has a different total"
  after_last      | 3           | "The scan before is a last sheet"
  other_date      | 2           | "The date changes"
  after_seal      | 2           | "The scan before closes with a seal"
  received        | 2           | "It's stamped as received"
  later_sheet     | -2          | "The counter is past 1"
  more_to_come    | -2          | "The counter before promises more sheets"
  same_reference  | -3          | "The reference is the same"
  same_sheet      | -4          | "The counter repeats the one before"
  next_sheet      | -5          | "The counter follows on"
  duplicate       | -9          | "It duplicates a sheet of this document"
}

// The gap before a scan: what the clerk has ruled, and what the marks say.
pub data Seam { ruling: Ruling, clues: List<Clue> = [] }

fn Seam.weight(self) -> Int { @clues.sum(clue => clue.weight) }

pub fn Seam.is_proposed(self) -> Bool { @weight() > 0 }

// The clues disagree, and neither side is far ahead.
pub fn Seam.is_close_call(self) -> Bool {
  @ruling is :open
    and @weight().abs() <= 2
    and @clues.any(clue => clue.weight > 0)
    and @clues.any(clue => clue.weight < 0)
}

// The marks point the other way from what she confirmed. That's shown, and nothing moves.
pub fn Seam.is_disputed(self) -> Bool {
  (@ruling is :cut and @weight() < 0) or (@ruling is :joined and @weight() > 0)
}

// Each scan is compared with the whole of the document so far, so that an unmarked sheet doesn't
// hide a change of reference.
pub fn find_seams(facts: [Facts], decisions: [Decision]) -> List<Seam> {
  require facts.size == decisions.size
  claim result.size == facts.size

  var seams = List<Seam>(), so_far = List<Facts>()
  for scan in 0..facts.size {
    var seam = Seam { ruling: ruling_before(decisions, scan) }
    if is_in_run(decisions, scan) {
      seam.clues = find_clues(so_far, facts[scan])
      if begins_document(decisions, scan, seam.is_proposed()) { so_far.clear() }
      so_far.push(facts[scan])
    }

    seams.push(seam)
  }

  seams
}

fn find_clues(so_far: [Facts], scan: Facts) -> List<Clue> {
  previous = so_far.last() else return []
  if so_far.any(earlier => compare(earlier, scan) is :duplicate) { return [:duplicate] }

  var clues = counter_clues(previous.counter, scan.counter)
  if scan.reference is not none and so_far.any(earlier => earlier.reference is not none) {
    is_same = so_far.any(earlier => earlier.reference == scan.reference)
    clues.push(if is_same { :same_reference } else { :other_reference })
  }

  if scan.date is not none and so_far.any(earlier => earlier.date is not none) {
    if so_far.all(earlier => earlier.date != scan.date) { clues.push(:other_date) }
  }

  if scan.heading is not none { clues.push(:heading) }
  if scan.seals.any(is_receipt) { clues.push(:received) }
  if previous.seals.any(seal => not is_receipt(seal)) { clues.push(:after_seal) }
  clues.sorted_by(clue => -clue.weight.abs())
}

// A registry stamps the first sheet of what it receives, whereas a signer seals the last.
fn is_receipt(seal: Text) -> Bool { plain_words(seal).has("received") }

fn counter_clues(previous: Counter?, counter: Counter?) -> List<Clue> {
  var clues = List<Clue>()
  if counter is some(it) { clues.push(counter_clue(previous, it)) }
  if previous is some(before) and before.total is some(total) {
    if before.number == total { clues.push(:after_last) }
    if before.number < total and counter is none { clues.push(:more_to_come) }
  }

  clues
}

fn counter_clue(previous: Counter?, counter: Counter) -> Clue {
  if counter.number == 1 { return :first_sheet }
  before = previous else return :later_sheet
  if before.total is some(total) and (counter.total else total) != total { return :other_total }
  match counter.number - before.number {
    0 => :same_sheet
    1 => :next_sheet
    else => :later_sheet
  }
}
