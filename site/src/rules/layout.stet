// Lays a document out as its sheets would lie in a folder, with a space for each that's absent.
import ./absences { Absence }
import ./decisions { Decision, is_in_run }
import ./marks { Facts }
import ./survey { Entry }

pub type Slot = scan(Size) | absent(Absence)

// The scans of the run keep their order. Filed scans and absent sheets go in by their numbers.
pub fn lay_out(entry: Entry, facts: [Facts], decisions: [Decision]) -> List<Slot> {
  // The folder has each of the document's scans and absences as often as the survey does.
  claim every scan: Size {
    result.count_of(:scan(scan)) == entry.document.scans.count_of(scan)
  }

  claim every absence: Absence {
    result.count_of(:absent(absence)) == entry.findings.count_of(:absent(absence))
  }

  scans = entry.document.scans
  var slots = scans.filter(scan => is_in_run(decisions, scan)).map(scan => Slot.scan(scan))
  for at, scan in scans {
    invariant every other: Size {
      slots.count_of(:scan(other))
        == (if is_in_run(decisions, other) { scans } else { scans[..at] }).count_of(other)
    }

    invariant every absence: Absence { slots.count_of(:absent(absence)) == 0 }

    if not is_in_run(decisions, scan) { insert_by_number(edit slots, :scan(scan), facts) }
  }

  for finding in entry.findings {
    if finding is :absent(absence) { insert_by_number(edit slots, :absent(absence), facts) }
  }

  slots
}

fn insert_by_number(edit slots: List<Slot>, slot: Slot, facts: [Facts]) {
  claim every other: Slot {
    slots.count_of(other) == old slots.count_of(other) + Int(other == slot)
  }

  number = number_of(slot, facts) else return slots.push(slot)
  later = slots.find_where(other => (number_of(other, facts) else 0) > number)
  slots.insert(later else slots.size, slot)
}

fn number_of(slot: Slot, facts: [Facts]) -> Int? {
  match slot {
    :scan(scan) => facts[scan].counter?.number
    :absent(absence) => absence.from
  }
}
