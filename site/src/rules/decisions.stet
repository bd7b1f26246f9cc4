// What the clerk has decided about each scan, as opposed to what her marks suggest. Scans are known
// by their position in the box, counting from 0.
import json { Json }

// Her word on the gap just before a scan. An open gap is left to the marks.
pub type Ruling = open | cut | joined

// A scan that's filed with another goes into that one's document. If the other has left the run,
// the document stays where it stood, and holds just what was filed in it.
pub type Place = in_run | unplaced | filed_with(Int)

// Where a document that begins at this scan belongs. `under` names a scan of the other document,
// so that the choice outlasts a change in how that one is divided.
pub type Attachment = as_proposed | alone | under(Int)

pub data Decision {
  ruling: Ruling = :open,
  place: Place = :in_run,
  attachment: Attachment = :as_proposed,
  // She has taken back a choice of attachment, which isn't the same as never having made one.
  is_handed_back: Bool = false,
  // The choice is only for the part of a document from this scan on, so an earlier scan that
  // returns to the run doesn't take it over.
  only_from: Int? = none,
}

// Saved work has the name that the field first had.
pub Decision is Json { attachment as "filing" }

pub fn Decision.has_choice(self) -> Bool { @attachment is not :as_proposed or @is_handed_back }

// Whether the choice would also be for a document that began at this earlier scan.
pub fn Decision.has_choice_for(self, first: Size) -> Bool {
  @has_choice() and @attachment != :under(first) and not (@only_from is some(from) and first < from)
}

// Whether it names only scans that a box of this size has.
pub fn Decision.is_within(self, size: Size) -> Bool {
  (@place is not :filed_with(other) or 0 <= other < size)
    and (@attachment is not :under(parent) or 0 <= parent < size)
    and (@only_from is not some(first) or 0 <= first < size)
}

pub fn Decision.with_choice_of(self, other: Decision) -> Decision {
  Decision { ..other, ruling: @ruling, place: @place }
}

// The same decision, naming the scan `to` wherever it named `from`.
pub fn Decision.retied(self, from: Int, to: Int) -> Decision {
  Decision {
    ..self,
    place: if @place == :filed_with(from) { :filed_with(to) } else { @place },
    attachment: if @attachment == :under(from) { :under(to) } else { @attachment },
  }
}

pub fn is_in_run(decisions: [Decision], scan: Int) -> Bool {
  0 <= scan < decisions.size and decisions[scan].place is :in_run
}

// Whether she has confirmed a boundary anywhere between two scans.
pub fn has_cut(decisions: [Decision], earlier: Size, later: Size) -> Bool {
  require earlier < later < decisions.size
  claim result == any gap in earlier + 1..later + 1 { decisions[gap].ruling is :cut }

  decisions[earlier + 1..later + 1].any(decision => decision.ruling is :cut)
}

// Whether she has confirmed that there's no boundary between two scans.
pub fn is_joined(decisions: [Decision], earlier: Size, later: Size) -> Bool {
  require earlier < later < decisions.size
  claim result == every gap in earlier + 1..later + 1 { decisions[gap].ruling is :joined }

  decisions[earlier + 1..later + 1].all(decision => decision.ruling is :joined)
}

pub fn previous_in_run(decisions: [Decision], scan: Size) -> Size? {
  require scan <= decisions.size
  claim if result is some(previous) { previous < scan and is_in_run(decisions, previous) }
  claim every between in (result else -1) + 1..scan { not is_in_run(decisions, between) }

  decisions[..scan].find_last_where(decision => decision.place is :in_run)
}

pub fn next_in_run(decisions: [Decision], scan: Size) -> Size? {
  require scan < decisions.size
  claim if result is some(next) { scan < next and is_in_run(decisions, next) }
  claim every between in scan + 1..(result else decisions.size) {
    not is_in_run(decisions, between)
  }

  scan + 1 + try decisions[scan + 1..].find_where(decision => decision.place is :in_run)
}

// The ruling between a scan and its neighbor in the run. If scans have been taken out from between
// the two, their gaps count as one, so that a boundary outlasts the scan that it stood before.
pub fn ruling_before(decisions: [Decision], scan: Size) -> Ruling {
  require scan < decisions.size

  previous = previous_in_run(decisions, scan) else return :cut
  if has_cut(decisions, previous, scan) { return :cut }
  if is_joined(decisions, previous, scan) { :joined } else { :open }
}

// Rules on the gap between a scan and its neighbor in the run. A cut goes right before the scan, so
// that the document still begins there when an earlier scan is returned to the run.
pub fn rule(edit decisions: [Decision], scan: Size, ruling: Ruling) {
  require scan < decisions.size
  spec neighbor = previous_in_run(old decisions, scan)
  claim if neighbor is not none { ruling_before(decisions, scan) == ruling }
  claim if scan > 0 and (ruling is :cut or neighbor is not none) {
    decisions[scan].ruling == ruling
  }

  claim every other in 0..decisions.size { decisions[other].place == old decisions[other].place }
  claim every other in 0..decisions.size {
    if other <= (neighbor else scan - 1) or other > scan {
      decisions[other] == old decisions[other]
    }
  }

  if ruling is :cut {
    if scan > 0 { decisions[scan].ruling = :cut }
  } else if previous_in_run(decisions, scan) is some(previous) {
    for gap in previous + 1..=scan { decisions[gap].ruling = ruling }
  }
}
