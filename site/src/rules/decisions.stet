// What the clerk has decided about each scan, as opposed to what her marks suggest. Scans are known
// by their position in the box, counting from 0.
import json { Json }
import ./choice { Attachment, Choice }

// Her word on the gap just before a scan. An open gap is left to the marks.
pub type Ruling = open | cut | joined

// A scan that's filed with another goes into that one's document. If the other has left the run,
// the document stays where it stood, and holds just what was filed in it.
pub type Place = in_run | unplaced | filed_with(Int)

// `choice` is for a document that begins at this scan.
pub data Decision { ruling: Ruling = :open, place: Place = :in_run, choice: Choice = Choice {} }

// Saved work has a choice's fields among the decision's own. A `format.Flat` would write them so
// too, but then a saved box couldn't be proved to read back.
data SavedDecision {
  ruling: Ruling = :open,
  place: Place = :in_run,
  filing: Attachment = :as_proposed,
  is_handed_back: Bool = false,
  only_from: Int? = none,
}

pub SavedDecision is Json

pub Decision is StandIn {
  fn stand_in(self) -> SavedDecision {
    Choice { attachment, is_handed_back, only_from } = @choice
    SavedDecision { ruling: @ruling, place: @place, filing: attachment, is_handed_back, only_from }
  }

  fn from_stand_in(take value: SavedDecision) -> Decision? {
    SavedDecision { ruling, place, filing, is_handed_back, only_from } = value
    Decision { ruling, place, choice: Choice { attachment: filing, is_handed_back, only_from } }
  }
}

// Whether it names only scans that a box of this size has.
pub fn Decision.fits_box(self, size: Size) -> Bool {
  (@place is not :filed_with(other) or 0 <= other < size)
    and (@choice.attachment is not :under(parent) or 0 <= parent < size)
    and (@choice.only_from is not some(first) or 0 <= first < size)
}

pub fn is_in_run(decisions: [Decision], scan: Int) -> Bool {
  0 <= scan < decisions.size and decisions[scan].place is :in_run
}

// Whether she has confirmed a boundary anywhere between two scans.
pub fn has_cut(decisions: [Decision], earlier: Size, later: Size) -> Bool {
  require earlier < later < decisions.size
  claim result == any gap in earlier + 1..later + 1 { decisions[gap].ruling is :cut }

  decisions[earlier + 1..later + 1].any(decision => decision.ruling is :cut)
}

// Whether she has confirmed that there's no boundary between two scans.
pub fn is_joined(decisions: [Decision], earlier: Size, later: Size) -> Bool {
  require earlier < later < decisions.size
  claim result == every gap in earlier + 1..later + 1 { decisions[gap].ruling is :joined }

  decisions[earlier + 1..later + 1].all(decision => decision.ruling is :joined)
}

pub fn previous_in_run(decisions: [Decision], scan: Size) -> Size? {
  require scan <= decisions.size
  claim if result is some(previous) { previous < scan and is_in_run(decisions, previous) }
  claim every between in (result else -1) + 1..scan { not is_in_run(decisions, between) }

  decisions[..scan].find_last_where(decision => decision.place is :in_run)
}

pub fn next_in_run(decisions: [Decision], scan: Size) -> Size? {
  require scan < decisions.size
  claim if result is some(next) { scan < next and is_in_run(decisions, next) }
  claim every between in scan + 1..(result else decisions.size) {
    not is_in_run(decisions, between)
  }

  scan + 1 + try decisions[scan + 1..].find_where(decision => decision.place is :in_run)
}

// The ruling between a scan and its neighbor in the run. If scans have been taken out from between
// the two, their gaps count as one, so that a boundary outlasts the scan that it stood before.
pub fn ruling_before(decisions: [Decision], scan: Size) -> Ruling {
  require scan < decisions.size

  previous = previous_in_run(decisions, scan) else return :cut
  if has_cut(decisions, previous, scan) { return :cut }
  if is_joined(decisions, previous, scan) { :joined } else { :open }
}

// Rules on the gap between a scan and its neighbor in the run. A cut goes right before the scan, so
// that the document still begins there when an earlier scan is returned to the run.
pub fn rule(edit decisions: [Decision], scan: Size, ruling: Ruling) {
  require scan < decisions.size
  spec neighbor = previous_in_run(old decisions, scan)
  claim if neighbor is not none { ruling_before(decisions, scan) == ruling }
  claim if scan > 0 and (ruling is :cut or neighbor is not none) {
    decisions[scan].ruling == ruling
  }

  claim every other in 0..decisions.size { decisions[other].place == old decisions[other].place }
  claim every other in 0..decisions.size {
    if other <= (neighbor else scan - 1) or other > scan {
      decisions[other] == old decisions[other]
    }
  }

  if ruling is :cut {
    if scan > 0 { decisions[scan].ruling = :cut }
  } else if previous_in_run(decisions, scan) is some(previous) {
    for gap in previous + 1..=scan { decisions[gap].ruling = ruling }
  }
}
