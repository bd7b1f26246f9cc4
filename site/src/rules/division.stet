// Divides a run of scans into documents. The marks come in only as a list of proposed boundaries,
// and the claims hold for every such list, so they hold whatever is marked later.
import ./decisions { Decision, has_cut, is_in_run, is_joined, previous_in_run, ruling_before }

// A document is known by `first`, the scan where it begins in the run, or where it began if only
// filed scans are left in it. `scans` is in the order of the box, and includes the filed ones.
pub data Document { first: Size, scans: List<Size> }

pub data Division { documents: List<Document>, unplaced: List<Size> }

// The position of the document that a choice of attachment means by this scan. One that has only
// filed scans left is still named by the scan where it began.
pub fn document_named_by(documents: [Document], scan: Int) -> Size? {
  documents.find_where(document => document.first == scan)
    else documents.find_where(document => document.scans.any(it => it == scan))
}

// Every scan is listed exactly once: in one document, or in the unplaced pile.
pub spec fn places_each_once(division: Division, size: Int) -> Bool {
  every scan in 0..size {
    times_filed = division.documents.sum(document => document.scans.count(it => it == scan))
    times_filed + division.unplaced.count(it => it == scan) == 1
  }
}

// No document reaches across a confirmed boundary, or ends at a gap that's confirmed to have none.
pub spec fn keeps_rulings(division: Division, decisions: [Decision]) -> Bool {
  every document in division.documents {
    every later in 0..decisions.size {
      every earlier in 0..later {
        if is_in_run(decisions, earlier) and is_in_run(decisions, later) {
          (has_earlier, has_later) = (document.scans.has(earlier), document.scans.has(later))
          (if has_cut(decisions, earlier, later) { not (has_earlier and has_later) })
            and (if is_joined(decisions, earlier, later) { has_earlier == has_later })
        }
      }
    }
  }
}

// The pile has what the clerk has set aside, and nothing else.
pub spec fn keeps_pile(division: Division, decisions: [Decision]) -> Bool {
  division.unplaced.all(scan => scan < decisions.size) and every scan, decision in decisions {
    division.unplaced.has(scan) == (decision.place is :unplaced)
  }
}

// A scan that she has filed is in the document that she chose, and in no other.
pub spec fn keeps_filed(division: Division, decisions: [Decision]) -> Bool {
  every document in division.documents {
    every scan, decision in decisions {
      if decision.place is :filed_with(other) and 0 <= other < decisions.size {
        is_chosen = if is_in_run(decisions, other) {
          document.scans.has(other)
        } else {
          document.first == other
        }

        document.scans.has(scan) == is_chosen
      }
    }
  }
}

// Each document is an unbroken stretch of the run, with what's filed there, and they're in the
// order of the box.
pub spec fn is_orderly(division: Division, decisions: [Decision]) -> Bool {
  documents = division.documents
  documents.all(document => is_whole(document, decisions))
    and documents.strictly_sorted((a, b) => a.first < b.first)
    and every scan, decision in decisions {
      decision.place is :unplaced or documents.any(document => document.scans.has(scan))
    }
}

pub spec fn is_whole(document: Document, decisions: [Decision]) -> Bool {
  (first, scans) = (document.first, document.scans)
  first < decisions.size
    and not scans.is_empty()
    and scans.strictly_sorted((a, b) => a < b)
    and scans.all(scan => scan < decisions.size)
    and (if is_in_run(decisions, first) { scans.has(first) })
    and (every scan in 0..decisions.size {
      scans.has(scan)
        == (tie_of(decisions, scan) is some(tie)
          and if is_in_run(decisions, tie) { scans.has(tie) } else { tie == first })
    })
    and every scan in scans {
      if is_in_run(decisions, scan) {
        is_in_run(decisions, first) and first <= scan and every between in first..scan {
          if is_in_run(decisions, between) { scans.has(between) }
        }
      }
    }
}

// The scan whose place in the run decides which document this one is in.
pub spec fn tie_of(decisions: [Decision], scan: Size) -> Int? {
  require scan < decisions.size

  match decisions[scan].place {
    :in_run => scan
    :unplaced => none
    :filed_with(other) => if 0 <= other < decisions.size { other } else { scan }
  }
}

// `proposed` says, for each scan, whether the marks suggest that a document begins there.
pub fn divide(decisions: [Decision], proposed: [Bool]) -> Division {
  require proposed.size == decisions.size
  claim places_each_once(result, decisions.size)
  claim keeps_rulings(result, decisions)
  claim keeps_pile(result, decisions)
  claim keeps_filed(result, decisions)
  claim is_orderly(result, decisions)

  firsts = first_scans(decisions, proposed)
  gather(List.filled_by(decisions.size, scan => home_of(decisions, firsts, scan)))
}

pub fn begins_document(decisions: [Decision], scan: Size, is_proposed: Bool) -> Bool {
  require scan < decisions.size

  is_in_run(decisions, scan) and match ruling_before(decisions, scan) {
    :cut => true
    :joined => false
    :open => is_proposed
  }
}

// For each scan in the run, where its document begins.
fn first_scans(decisions: [Decision], proposed: [Bool]) -> List<Size> {
  require proposed.size == decisions.size
  claim result.size == decisions.size and result.all(first => first < decisions.size)
  claim follows_rulings(result, decisions) and are_stretches(result, decisions)

  var firsts = List<Size>(), first: Size = 0
  for scan in 0..decisions.size {
    // The rulings hold so far. A cut then gives a first scan that's later than any before it, and a
    // join passes on the first scan of the neighbor in the run.
    invariant firsts.size == scan and follows_rulings(firsts, decisions)
    invariant first <= max(scan - 1, 0) and firsts.all(it => it <= first)
    invariant if previous_in_run(decisions, scan) is some(previous) { firsts[previous] == first }

    if begins_document(decisions, scan, proposed[scan]) { first = scan }
    firsts.push(first)
  }

  firsts
}

spec fn follows_rulings(firsts: [Size], decisions: [Decision]) -> Bool {
  every later in 0..min(firsts.size, decisions.size) {
    every earlier in 0..later {
      if is_in_run(decisions, earlier) and is_in_run(decisions, later) {
        (if has_cut(decisions, earlier, later) { firsts[earlier] < firsts[later] })
          and (if is_joined(decisions, earlier, later) { firsts[earlier] == firsts[later] })
      }
    }
  }
}

// A scan's document begins at a scan of the run, and has all of the run from there to that scan.
spec fn are_stretches(firsts: [Size], decisions: [Decision]) -> Bool {
  every scan, first in firsts {
    if is_in_run(decisions, scan) {
      first <= scan and is_in_run(decisions, first) and every between in first..scan {
        if is_in_run(decisions, between) { firsts[between] == first }
      }
    }
  }
}

// Where a scan's document begins, or none if it's unplaced.
fn home_of(decisions: [Decision], firsts: [Size], scan: Size) -> Size? {
  match decisions[scan].place {
    :in_run => firsts[scan]
    :filed_with(other) if is_in_run(decisions, other) => firsts[other]
    // Saved work that's been damaged may name a scan that isn't in the box.
    :filed_with(other) => if 0 <= other < decisions.size { other } else { scan }
    :unplaced => none
  }
}

fn gather(homes: [Size?]) -> Division {
  require homes.all(home => (home else 0) < homes.size)
  claim places_each_once(result, homes.size)
  claim every document in result.documents { are_at(document.scans, homes, document.first) }
  claim are_at(result.unplaced, homes, none)
  claim result.documents.all(
    document => document.first < homes.size and not document.scans.is_empty()
  )
  claim result.documents.strictly_sorted((a, b) => a.first < b.first)
  claim every home in homes { home is none or result.documents.any(it => it.first == home) }

  var documents = List<Document>()
  for first in 0..homes.size {
    invariant every scan in 0..homes.size {
      is_gathered = homes[scan] is some(home) and home < first
      documents.sum(document => document.scans.count(it => it == scan)) == Int(is_gathered)
    }

    scans = scans_at(homes, first)
    if not scans.is_empty() { documents.push(Document { first, scans }) }
  }

  Division { documents, unplaced: scans_at(homes, none) }
}

// Whether these are just the scans that have this home, once each and in order.
spec fn are_at(scans: [Size], homes: [Size?], home: Size?) -> Bool {
  scans.all(scan => scan < homes.size and homes[scan] == home)
    and scans.strictly_sorted((a, b) => a < b)
    and every scan in 0..homes.size { scans.count(it => it == scan) == Int(homes[scan] == home) }
}

fn scans_at(homes: [Size?], home: Size?) -> List<Size> {
  claim are_at(result, homes, home)

  var scans = List<Size>()
  for scan in 0..homes.size {
    if homes[scan] == home { scans.push(scan) }
  }

  scans
}
