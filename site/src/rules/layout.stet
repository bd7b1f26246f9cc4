// Lays a document out as its sheets would lie in a folder, with a space for each that's absent.
import ./absences { Absence }
import ./decisions { Decision, is_in_run }
import ./marks { Facts }
import ./survey { Entry }

pub type Slot = scan(Size) | absent(Absence)

// The scans of the run keep their order. Filed scans and absent sheets go in by their numbers.
pub fn lay_out(entry: Entry, facts: [Facts], decisions: [Decision]) -> List<Slot> {
  scans = entry.document.scans
  var slots = scans.filter(scan => is_in_run(decisions, scan)).map(scan => Slot.scan(scan))
  for scan in scans {
    if not is_in_run(decisions, scan) { insert_by_number(edit slots, :scan(scan), facts) }
  }

  for finding in entry.findings {
    if finding is :absent(absence) { insert_by_number(edit slots, :absent(absence), facts) }
  }

  slots
}

fn insert_by_number(edit slots: List<Slot>, slot: Slot, facts: [Facts]) {
  number = number_of(slot, facts) else return slots.push(slot)
  later = slots.find_where(other => (number_of(other, facts) else 0) > number)
  slots.insert(later else slots.size, slot)
}

fn number_of(slot: Slot, facts: [Facts]) -> Int? {
  match slot {
    :scan(scan) => facts[scan].counter?.number
    :absent(absence) => absence.from
  }
}
