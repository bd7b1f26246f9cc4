// Confirming and reopening a whole document. Both go by the gaps of the box and not of the run,
// since a scan that has been taken out from beside a document may be returned.
import ./decisions { Decision, is_in_run, next_in_run, previous_in_run }
import ./division { Document }

// A document that has only filed scans has no boundary to confirm.
pub fn is_confirmed(decisions: [Decision], document: Document) -> Bool {
  not is_in_run(decisions, document.first) or is_settled(decisions, document.first)
}

// Whether the gaps on both sides of a scan are joined as far as a cut, or the end of the box.
fn is_settled(decisions: [Decision], scan: Size) -> Bool {
  require scan < decisions.size

  before = decisions[1..scan + 1].last_where(decision => decision.ruling is not :joined)
  after = decisions[scan + 1..].first_where(decision => decision.ruling is not :joined)
  before?.ruling != :open and after?.ruling != :open
}

// Confirms where a document begins, where it ends, and that it has no boundary in between. One
// that's confirmed already keeps its place for the scans that have left it since.
pub fn confirm(edit decisions: [Decision], document: Document) {
  if is_confirmed(decisions, document) { return }
  (first, last) = (document.first, last_in_run(decisions, document))
  for gap in max(first, 1)..min(last + 2, decisions.size) {
    decisions[gap].ruling = if first < gap <= last { :joined } else { :cut }
  }
}

pub fn reopen(edit decisions: [Decision], document: Document) {
  (start, end) = own_gaps(decisions, document)
  for gap in start..end { decisions[gap].ruling = :open }
}

pub fn can_reopen(decisions: [Decision], document: Document) -> Bool {
  (start, end) = own_gaps(decisions, document)
  start < end
}

// The range of gaps from one of a document's neighbors in the run to the other. A boundary that it
// shares with a confirmed neighbor is that one's too, so it's left out.
fn own_gaps(decisions: [Decision], document: Document) -> (Size, Size) {
  if not is_in_run(decisions, document.first) { return (0, 0) }
  (first, last) = (document.first, last_in_run(decisions, document))
  start = match previous_in_run(decisions, first) {
    some(previous) => if is_settled(decisions, previous) { first + 1 } else { previous + 1 }
    none => 1
  }

  end = match next_in_run(decisions, last) {
    some(next) => if is_settled(decisions, next) { last + 1 } else { next + 1 }
    none => decisions.size
  }

  (start, end)
}

fn last_in_run(decisions: [Decision], document: Document) -> Size {
  document.scans.last_where(scan => is_in_run(decisions, scan)) else document.first
}
