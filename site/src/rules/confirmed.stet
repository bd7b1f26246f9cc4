// What it means for a document to be confirmed, and why no mark or move then shifts its boundaries.
// It goes by the gaps of the box and not of the run, since a scan that's been taken out may return.
import ./decisions { Decision, has_cut, is_in_run, is_joined }
import ./division { Division, Document, is_orderly, is_whole, keeps_rulings }

// A document that has only filed scans has no boundary to confirm.
pub fn is_confirmed(decisions: [Decision], document: Document) -> Bool {
  not is_in_run(decisions, document.first) or is_settled(decisions, document.first)
}

// Whether the gaps on both sides of a scan are joined as far as a cut, or the end of the box.
pub fn is_settled(decisions: [Decision], scan: Size) -> Bool {
  require scan < decisions.size
  claim result
    == ((every earlier in 0..scan { is_ruled(decisions, earlier, scan) })
      and every later in scan + 1..decisions.size { is_ruled(decisions, scan, later) })

  var before = scan, after = scan + 1
  while before > 0 and decisions[before].ruling is :joined { before -= 1 }
  while after < decisions.size and decisions[after].ruling is :joined { after += 1 }
  prove if before > 0 {
    is_ruled(decisions, before - 1, scan) == (decisions[before].ruling is :cut)
  }

  prove if after < decisions.size {
    is_ruled(decisions, scan, after) == (decisions[after].ruling is :cut)
  }

  (before == 0 or decisions[before].ruling is :cut)
    and (after == decisions.size or decisions[after].ruling is :cut)
}

// Whether she has left the marks no say in whether two scans are in one document.
spec fn is_ruled(decisions: [Decision], earlier: Size, later: Size) -> Bool {
  require earlier < later < decisions.size

  has_cut(decisions, earlier, later) or is_joined(decisions, earlier, later)
}

// Whether the decisions alone, with no help from the marks, make this a document.
pub spec fn is_fixed(document: Document, decisions: [Decision]) -> Bool {
  is_whole(document, decisions)
    and if is_in_run(decisions, document.first) {
      is_settled(decisions, document.first) and every scan in 0..decisions.size {
        if is_in_run(decisions, scan) {
          document.scans.has(scan) == are_bound(decisions, document.first, scan)
        }
      }
    }
}

// Whether she has joined two scans, whichever comes first, and whether or not they're in the run.
pub spec fn are_bound(decisions: [Decision], one: Size, other: Size) -> Bool {
  require one < decisions.size and other < decisions.size

  every gap in min(one, other) + 1..max(one, other) + 1 { decisions[gap].ruling is :joined }
}

// Whether a gap is inside the document that begins at `first`, or at one of its ends.
pub spec fn is_held(decisions: [Decision], first: Size, gap: Size) -> Bool {
  require first < decisions.size and 0 < gap < decisions.size

  are_bound(decisions, first, gap - 1) or are_bound(decisions, first, gap)
}

// The documents that are shown as confirmed are those that the decisions fix.
pub proof fn confirmed_is_fixed(decisions: [Decision], division: Division, document: Document) {
  require is_orderly(division, decisions) and keeps_rulings(division, decisions)
  require division.documents.has(document)
  claim is_confirmed(decisions, document) == is_fixed(document, decisions)
}

// A fixed document is in every division that keeps the rulings, whatever was proposed.
pub proof fn fixed_is_kept(decisions: [Decision], division: Division, document: Document) {
  require is_orderly(division, decisions) and keeps_rulings(division, decisions)
  require is_fixed(document, decisions)
  claim division.documents.has(document)

  scan = if is_in_run(decisions, document.first) { document.first } else { document.scans[0] }
  twin = division.documents.first_where(it => it.scans.has(scan)) else return
  prove is_whole(twin, decisions)
  prove twin.first == document.first
  confirmed_is_fixed(decisions, division, twin)
  prove every it in 0..decisions.size { twin.scans.has(it) == document.scans.has(it) }
  same_members_sorted(twin.scans, document.scans, (a, b) => a < b)
}

// However scans are set aside, filed and returned, a confirmed document's boundaries stay at the
// same gaps. Whichever document then has one of the scans between them has just those of the run.
pub proof fn fixed_outlasts_moves(
  decisions: [Decision],
  document: Document,
  moved: [Decision],
  division: Division,
  successor: Document,
  kept: Size,
) {
  require is_fixed(document, decisions) and is_in_run(decisions, document.first)
  require moved.size == decisions.size
  require every gap, decision in decisions { moved[gap].ruling == decision.ruling }
  require is_orderly(division, moved) and keeps_rulings(division, moved)
  require is_in_run(moved, kept) and are_bound(decisions, document.first, kept)
  require division.documents.has(successor) and successor.scans.has(kept)
  claim is_confirmed(moved, successor)
  claim every scan in 0..moved.size {
    if is_in_run(moved, scan) {
      successor.scans.has(scan) == are_bound(decisions, document.first, scan)
    }
  }

  prove is_whole(successor, moved) and is_settled(moved, document.first)

  settled_together(moved, document.first, kept)
  prove are_bound(moved, kept, successor.first)
  confirmed_is_fixed(moved, division, successor)
}

pub proof fn settled_together(decisions: [Decision], one: Size, other: Size) {
  require one < decisions.size and other < decisions.size
  require is_settled(decisions, one) and are_bound(decisions, one, other)
  claim is_settled(decisions, other)
  claim every scan in 0..decisions.size {
    are_bound(decisions, one, scan) == are_bound(decisions, other, scan)
  }
}

// A ruling on any other gap leaves a fixed document as it is.
pub proof fn stays_fixed(before: [Decision], after: [Decision], document: Document) {
  require is_fixed(document, before) and after.size == before.size
  require every scan, decision in before { after[scan].place == decision.place }
  require every gap in 1..before.size {
    if is_in_run(before, document.first) and is_held(before, document.first, gap) {
      after[gap].ruling == before[gap].ruling
    }
  }

  claim is_fixed(document, after)

  first = document.first
  prove is_whole(document, after)
  if not is_in_run(before, first) { return }

  // Going outward from the first scan, the gaps are the same up to and including the first cut.
  prove every later in first + 1..before.size {
    are_bound(after, first, later) == are_bound(before, first, later)
      and is_ruled(after, first, later)
  }

  prove every back in 1..first + 1 {
    are_bound(after, first, first - back) == are_bound(before, first, first - back)
      and is_ruled(after, first - back, first)
  } by {
    prove is_ruled(before, first - back, first)
  }
}

// Scans that are added to the run leave a fixed document as it is, if a settled last scan is cut
// off from them.
pub proof fn fixed_outlasts_growth(before: [Decision], after: [Decision], document: Document) {
  require is_fixed(document, before) and before.all(decision => decision.fits_box(before.size))
  require before.size <= after.size and every scan, decision in after {
    if scan < before.size { decision == before[scan] } else { decision.place is :in_run }
  }

  require if before.size < after.size { after[before.size].ruling is not :joined }
  require every scan in 0..before.size { is_settled(after, scan) == is_settled(before, scan) }
  claim is_fixed(document, after)
}
