// A document is known by one of its scans in the run. Its choice is kept on its first, and filed
// scans and other documents' choices name one. This passes all of those to an heir when that scan
// leaves the run, and back when it returns. `Work.take_out` and `Work.put_back` say what's proved.
import ./choice { Choice }
import ./decisions { Decision, is_in_run }
import ./division { Document }

// The scan is about to leave the document.
pub fn hand_over(edit decisions: List<Decision>, document: Document, scan: Size) {
  if not is_in_run(decisions, scan) { return }
  heir = heir_of(decisions, document, scan) else return
  if scan != document.first {
    limit_choice(edit decisions, scan)
  } else if keeps_own_choice(decisions, document, heir) {
    limit_choice(edit decisions, heir)
  } else {
    decisions[heir].choice = decisions[scan].choice
  }

  retie(edit decisions, scan, heir)
}

// The scan has just returned to the run, in this document.
pub fn take_back(edit decisions: List<Decision>, document: Document, scan: Size) {
  if scan != document.first {
    decisions[scan].choice = Choice {}
    return
  }

  heir = heir_of(decisions, document, scan) else return
  if goes_back_to(decisions[heir].choice, scan) {
    decisions[scan].choice = decisions[heir].choice
    decisions[heir].choice = Choice {}
  }

  retie(edit decisions, heir, scan)
}

// The scan that stands for a document while this one is out of the run.
fn heir_of(decisions: [Decision], document: Document, scan: Size) -> Size? {
  document.scans.first_where(other => other != scan and is_in_run(decisions, other))
}

// When a first scan leaves, its heir's own choice holds again. But one that only attached the heir
// to the rest of the document gives way to a choice for the whole.
fn keeps_own_choice(decisions: [Decision], document: Document, heir: Size) -> Bool {
  match decisions[heir].choice.attachment {
    :as_proposed => false
    :under(other) if names(decisions, other, document) =>
      decisions[document.first].choice.attachment is :as_proposed
    else => true
  }
}

// A scan that's filed here still names the document that it left, if that has filed scans.
fn names(decisions: [Decision], scan: Int, document: Document) -> Bool {
  document.scans.any(it => it == scan)
    and (is_in_run(decisions, scan) or decisions.all(it => it.place != :filed_with(scan)))
}

// Keeps the choice on this scan from going back to an earlier one.
fn limit_choice(edit decisions: List<Decision>, scan: Size) {
  if decisions[scan].choice.is_made() { decisions[scan].choice.only_from = scan }
}

// Whether an heir's choice is also for a document that begins at this earlier scan.
fn goes_back_to(choice: Choice, first: Size) -> Bool {
  choice.is_made()
    and choice.attachment != :under(first)
    and (choice.only_from is not some(from) or from <= first)
}

// Ties to `to` whatever was tied to `from`, except that no scan is attached to itself.
fn retie(edit decisions: List<Decision>, from: Size, to: Size) {
  own = decisions[to].choice.attachment
  decisions = decisions.map(decision => retied(decision, from, to))
  decisions[to].choice.attachment = own
}

fn retied(take decision: Decision, from: Int, to: Int) -> Decision {
  if decision.place == :filed_with(from) { decision.place = :filed_with(to) }
  if decision.choice.attachment == :under(from) { decision.choice.attachment = :under(to) }
  decision
}
