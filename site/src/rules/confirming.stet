// Confirming and reopening a whole document. Both go by the gaps of the box and not of the run,
// since a scan that has been taken out from beside a document may be returned.
import ./decisions { Decision, has_cut, is_in_run, is_joined, next_in_run, previous_in_run }
import ./division { Division, Document, is_orderly, is_whole, keeps_rulings }

// A document that has only filed scans has no boundary to confirm.
pub fn is_confirmed(decisions: [Decision], document: Document) -> Bool {
  not is_in_run(decisions, document.first) or is_settled(decisions, document.first)
}

// Two divisions that keep the same decisions can't differ on a confirmed document.
pub proof fn is_in_both(decisions: [Decision], one: Division, other: Division, document: Document) {
  require is_orderly(one, decisions) and keeps_rulings(one, decisions)
  require is_orderly(other, decisions) and keeps_rulings(other, decisions)
  require one.documents.has(document) and is_confirmed(decisions, document)
  claim other.documents.has(document)

  scan = if is_in_run(decisions, document.first) { document.first } else { document.scans[0] }
  twin = other.documents.first_where(it => it.scans.has(scan)) else return
  prove twin.first == document.first
  prove is_whole(twin, decisions) and is_whole(document, decisions)
  prove every it in 0..decisions.size {
    if is_in_run(decisions, it) { twin.scans.has(it) == document.scans.has(it) }
  }

  prove every it in 0..decisions.size { twin.scans.has(it) == document.scans.has(it) }
  same_members_sorted(twin.scans, document.scans, (a, b) => a < b)
}

// Whether the gaps on both sides of a scan are joined as far as a cut, or the end of the box.
fn is_settled(decisions: [Decision], scan: Size) -> Bool {
  require scan < decisions.size
  claim result
    == ((every earlier in 0..scan { is_ruled(decisions, earlier, scan) })
      and every later in scan + 1..decisions.size { is_ruled(decisions, scan, later) })

  var before = scan, after = scan + 1
  while before > 0 and decisions[before].ruling is :joined { before -= 1 }
  while after < decisions.size and decisions[after].ruling is :joined { after += 1 }
  prove if before > 0 {
    is_ruled(decisions, before - 1, scan) == (decisions[before].ruling is :cut)
  }

  prove if after < decisions.size {
    is_ruled(decisions, scan, after) == (decisions[after].ruling is :cut)
  }

  (before == 0 or decisions[before].ruling is :cut)
    and (after == decisions.size or decisions[after].ruling is :cut)
}

// Whether she has left the marks no say in whether two scans are in one document.
spec fn is_ruled(decisions: [Decision], earlier: Size, later: Size) -> Bool {
  require earlier < later < decisions.size

  has_cut(decisions, earlier, later) or is_joined(decisions, earlier, later)
}

// Confirms where a document begins, where it ends, and that it has no boundary in between. One
// that's confirmed already keeps its place for the scans that have left it since.
pub fn confirm(edit decisions: [Decision], document: Document) {
  if is_confirmed(decisions, document) { return }
  (first, last) = (document.first, last_in_run(decisions, document))
  for gap in max(first, 1)..min(last + 2, decisions.size) {
    decisions[gap].ruling = if first < gap <= last { :joined } else { :cut }
  }
}

pub fn reopen(edit decisions: [Decision], document: Document) {
  (start, end) = own_gaps(decisions, document)
  for gap in start..end { decisions[gap].ruling = :open }
}

pub fn can_reopen(decisions: [Decision], document: Document) -> Bool {
  (start, end) = own_gaps(decisions, document)
  start < end
}

// The range of gaps from one of a document's neighbors in the run to the other. A boundary that it
// shares with a confirmed neighbor is that one's too, so it's left out.
fn own_gaps(decisions: [Decision], document: Document) -> (Size, Size) {
  if not is_in_run(decisions, document.first) { return (0, 0) }
  (first, last) = (document.first, last_in_run(decisions, document))
  start = match previous_in_run(decisions, first) {
    some(previous) => if is_settled(decisions, previous) { first + 1 } else { previous + 1 }
    none => 1
  }

  end = match next_in_run(decisions, last) {
    some(next) => if is_settled(decisions, next) { last + 1 } else { next + 1 }
    none => decisions.size
  }

  (start, end)
}

fn last_in_run(decisions: [Decision], document: Document) -> Size {
  document.scans.last_where(scan => is_in_run(decisions, scan)) else document.first
}
