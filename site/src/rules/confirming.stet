// Confirming and reopening a whole document.
import ./confirmed {
  are_bound, is_confirmed, is_fixed, is_held, is_settled, settled_together, stays_fixed,
}
import ./decisions { Decision, is_in_run, next_in_run, previous_in_run }
import ./division { Document, is_whole }

// Confirms where a document begins, where it ends, and that it has no boundary in between. One
// that's confirmed already keeps its place for the scans that have left it since.
pub fn confirm(edit decisions: [Decision], document: Document) {
  claim confirms(old decisions, decisions, document)
  claim spares_others(old decisions, decisions, document)

  if is_confirmed(decisions, document) { return }
  (first, last) = (document.first, last_in_run(decisions, document))
  for gap in max(first, 1)..min(last + 2, decisions.size) {
    decisions[gap].ruling = if first < gap <= last { :joined } else { :cut }
  }

  prove if is_whole(document, old decisions) { is_whole(document, decisions) }
  prove if is_whole(document, old decisions) {
    every scan in 0..decisions.size { are_bound(decisions, first, scan) == (first <= scan <= last) }
  }

  prove if is_whole(document, old decisions) { is_settled(decisions, first) }
  prove every other: Document {
    if is_whole(document, old decisions)
        and are_apart(document, other)
        and is_fixed(other, old decisions) {
      is_fixed(other, decisions)
    }
  } by {
    stays_fixed(old decisions, decisions, other)
  }
}

// Confirming fixes a document as she sees it, with a boundary right before its first scan and
// right after its last.
pub spec fn confirms(before: [Decision], after: [Decision], document: Document) -> Bool {
  after.size == before.size
    and if is_confirmed(before, document) {
      after == before
    } else if is_whole(document, before) {
      is_fixed(document, after) and every scan in 0..after.size {
        is_inside =
          document.first <= scan and document.scans.any(it => scan <= it and is_in_run(before, it))
        are_bound(after, document.first, scan) == is_inside
      }
    }
}

// Every other document that was confirmed still is, and has the same scans.
pub spec fn spares_others(before: [Decision], after: [Decision], document: Document) -> Bool {
  every other: Document {
    if is_whole(document, before) and are_apart(document, other) and is_fixed(other, before) {
      is_fixed(other, after)
    }
  }
}

spec fn are_apart(one: Document, other: Document) -> Bool {
  other.scans.all(scan => not one.scans.has(scan))
}

pub fn reopen(edit decisions: [Decision], document: Document) {
  claim if is_whole(document, old decisions) and can_reopen(old decisions, document) {
    not is_confirmed(decisions, document)
  }

  claim spares_others(old decisions, decisions, document)

  (start, end) = own_gaps(decisions, document)
  for gap in start..end { decisions[gap].ruling = :open }

  prove every other: Document {
    if is_whole(document, old decisions)
        and are_apart(document, other)
        and is_fixed(other, old decisions) {
      is_fixed(other, decisions)
    }
  } by {
    if is_in_run(old decisions, other.first) { own_gaps_are_clear(old decisions, document, other) }
    stays_fixed(old decisions, decisions, other)
  }
}

pub fn can_reopen(decisions: [Decision], document: Document) -> Bool {
  (start, end) = own_gaps(decisions, document)
  start < end
}

// The range of gaps from one of a document's neighbors in the run to the other. A boundary that it
// shares with a confirmed neighbor is that one's too, so it's left out.
fn own_gaps(decisions: [Decision], document: Document) -> (Size, Size) {
  if not is_in_run(decisions, document.first) { return (0, 0) }
  (first, last) = (document.first, last_in_run(decisions, document))
  start = match previous_in_run(decisions, first) {
    some(previous) => if is_settled(decisions, previous) { first + 1 } else { previous + 1 }
    none => 1
  }

  end = match next_in_run(decisions, last) {
    some(next) => if is_settled(decisions, next) { last + 1 } else { next + 1 }
    none => decisions.size
  }

  (start, end)
}

fn last_in_run(decisions: [Decision], document: Document) -> Size {
  document.scans.last_where(scan => is_in_run(decisions, scan)) else document.first
}

proof fn own_gaps_are_clear(decisions: [Decision], document: Document, other: Document) {
  require is_whole(document, decisions) and are_apart(document, other)
  require is_fixed(other, decisions) and is_in_run(decisions, other.first)

  spec gaps = own_gaps(decisions, document)
  claim every gap in gaps.0..gaps.1 { not is_held(decisions, other.first, gap) }

  if not is_in_run(decisions, document.first) { return }
  (first, last) = (document.first, last_in_run(decisions, document))

  // If the other document is the neighbor on either side, that neighbor is settled, and so the gaps
  // on that side are left out.
  if previous_in_run(decisions, first) is some(previous)
      and are_bound(decisions, other.first, previous) {
    settled_together(decisions, other.first, previous)
  }

  if next_in_run(decisions, last) is some(next) and are_bound(decisions, other.first, next) {
    settled_together(decisions, other.first, next)
  }
}
