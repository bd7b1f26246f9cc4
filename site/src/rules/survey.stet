// Puts the rules together: from the scans' text and the clerk's work, to all that the page shows.
import time
import ./attachments { are_numbers_for, point_back, find_parents, follows_choice, number_documents }
import ./clues { Seam, find_seams }
import ./confirmed {
  confirmed_is_fixed, fixed_is_kept, fixed_outlasts_growth, is_confirmed, stays_fixed,
}
import ./decisions { Decision, is_in_run }
import ./division {
  Division, Document, divide, is_orderly, keeps_filed, keeps_pile, keeps_rulings, places_each_once,
}
import ./findings { Finding, find_findings, is_fair, loose_scans, reports_absences }
import ./lapses { find_lapses, is_in_effect }
import ./marks { Facts, are_from, facts_of }
import ./repeats { original_of }
import ./summary { Summary, summarize }
import ./wording { number_text }
import ./work { Work }

// A document, with all that's known about it.
pub data Entry {
  document: Document,
  number: List<Int>,
  // The position of the entry that this one is attached to.
  parent: Size?,
  heading: Text?,
  reference: Text?,
  date: time.Date?,
  is_confirmed: Bool,
  findings: List<Finding>,
}

pub fn Entry.label(self) -> Text { number_text(@number) }
pub fn Entry.title(self) -> Text { @heading else "Untitled" }

// `facts` and `seams` go by scan, and `entries` has one for each of the division's documents.
pub type Survey {
  pub readonly facts: List<Facts>,
  pub readonly seams: List<Seam>,
  pub readonly division: Division,
  pub readonly entries: List<Entry>,
}
  claim places_each_once(@division, @facts.size)
  claim @entries.map(entry => entry.document) == @division.documents

pub fn Survey.entry_of(self, scan: Size) -> read Entry? {
  @entries.first_where(entry => entry.document.scans.has(scan))
}

pub fn Survey.confirmed_count(self) -> Size { @entries.count(entry => entry.is_confirmed) }

pub fn Survey.attachment_count(self) -> Size { @entries.count(entry => entry.parent is not none) }

pub fn Survey.absent_count(self) -> Int {
  findings = @entries.flat_map(entry => entry.findings)
  findings.sum(finding => if finding is :absent(absence) { absence.count } else { 0 })
}

pub fn Survey.duplicate_count(self) -> Size {
  List.filled_by(@facts.size, scan => original_of(@facts, scan)).count(it => it is not none)
}

pub fn Survey.is_finished(self) -> Bool {
  not @entries.is_empty() and @entries.all(entry => entry.is_confirmed)
}

// `texts` has all that's written on each scan.
pub fn survey_box(texts: [Text], work: Work) -> Survey {
  require texts.size == work.size()
  claim places_each_once(result.division, texts.size)
  claim keeps_rulings(result.division, work.decisions)
  claim keeps_pile(result.division, work.decisions)
  claim keeps_filed(result.division, work.decisions)
  claim is_orderly(result.division, work.decisions)
  claim every entry in result.entries {
    entry.is_confirmed == is_confirmed(work.decisions, entry.document)
  }

  claim result.facts.map(facts => facts.text) == texts
  claim every scan, facts in result.facts { are_from(work.marks[scan], facts) }
  claim every entry in result.entries { entry.findings.all(it => is_fair(result.facts, it)) }
  claim every entry in result.entries {
    reports_absences(result.facts, entry.document.scans, entry.findings)
  }

  claim are_attached(result.entries, work.decisions)
  claim hide_no_choice(result.entries, work.decisions)

  facts = List.filled_by(texts.size, scan => facts_of(texts[scan], work.marks[scan]))
  seams = find_seams(facts, work.decisions)
  division = divide(work.decisions, seams.map(seam => seam.is_proposed()))
  entries = describe(facts, work.decisions, division.documents)
  Survey { facts, seams, division, entries }
}

// An attachment comes after what it's attached to, and is numbered under it. A document that she
// has attached or detached by hand is where she put it.
pub spec fn are_attached(entries: [Entry], decisions: [Decision]) -> Bool {
  (documents, parents) = (entries.map(entry => entry.document), entries.map(entry => entry.parent))
  point_back(parents)
    and are_numbers_for(parents, entries.map(entry => entry.number))
    and every index, document in documents {
      document.first < decisions.size
        and follows_choice(
          documents[..index],
          decisions[document.first].choice.attachment,
          parents[index],
        )
    }
}

// Her choice on any scan in the run is in effect, or else is a finding of that scan's document.
pub spec fn hide_no_choice(entries: [Entry], decisions: [Decision]) -> Bool {
  documents = entries.map(entry => entry.document)
  every index, entry in entries {
    every scan in entry.document.scans {
      if is_in_run(decisions, scan) {
        is_in_effect(decisions[scan].choice.attachment, documents, index, entry.parent)
          or entry.findings.any(finding => finding is :lapsed(lapse) and lapse.scan == scan)
      }
    }
  }
}

// What "Confirmed" promises: with any other marks, notes and choices of attachment, the document is
// still there, has the same scans, and is still shown as confirmed.
pub proof fn confirmed_outlasts_marks(texts: [Text], work: Work, later: Work, entry: Entry) {
  require texts.size == work.size() and later.size() == work.size()
  require every scan, was in work.decisions {
    later.decisions[scan].place == was.place and later.decisions[scan].ruling == was.ruling
  }

  claim if survey_box(texts, work) returns before and survey_box(texts, later) returns after {
    if before.entries.has(entry) and entry.is_confirmed {
      after.entries.any(it => it.document == entry.document and it.is_confirmed)
    }
  }

  if survey_box(texts, work) returns before and survey_box(texts, later) returns after {
    if not (before.entries.has(entry) and entry.is_confirmed) { return }
    confirmed_is_fixed(work.decisions, before.division, entry.document)
    stays_fixed(work.decisions, later.decisions, entry.document)
    fixed_is_kept(later.decisions, after.division, entry.document)
    at = after.division.documents.find(entry.document) else return
    prove after.entries[at].document == entry.document and after.entries[at].is_confirmed
  }
}

// Nor do added scans change a confirmed document, whatever is then marked on them or on any other.
pub proof fn confirmed_outlasts_added_scans(
  texts: [Text],
  work: Work,
  more_texts: [Text],
  later: Work,
  entry: Entry,
) {
  require texts.size == work.size() <= later.size() and more_texts.size == later.size()
  require every scan, was in work.grown_to(later.size()).decisions {
    later.decisions[scan].place == was.place and later.decisions[scan].ruling == was.ruling
  }

  require work.decisions.all(decision => decision.fits_box(work.size()))
  claim if survey_box(texts, work) returns before and survey_box(more_texts, later) returns after {
    if before.entries.has(entry) and entry.is_confirmed {
      after.entries.any(it => it.document == entry.document and it.is_confirmed)
    }
  }

  grown = work.grown_to(later.size())
  if survey_box(texts, work) returns before and survey_box(more_texts, later) returns after {
    if not (before.entries.has(entry) and entry.is_confirmed) { return }
    confirmed_is_fixed(work.decisions, before.division, entry.document)
    fixed_outlasts_growth(work.decisions, grown.decisions, entry.document)
    stays_fixed(grown.decisions, later.decisions, entry.document)
    fixed_is_kept(later.decisions, after.division, entry.document)
    at = after.division.documents.find(entry.document) else return
    prove after.entries[at].document == entry.document and after.entries[at].is_confirmed
  }
}

fn describe(facts: [Facts], decisions: [Decision], documents: [Document]) -> List<Entry> {
  claim result.map(entry => entry.document) == documents
  claim every entry in result {
    entry.is_confirmed == is_confirmed(decisions, entry.document)
  }

  claim every entry in result { entry.findings.all(it => is_fair(facts, it)) }
  claim every entry in result {
    reports_absences(facts, entry.document.scans, entry.findings)
  }

  claim are_attached(result, decisions)
  claim hide_no_choice(result, decisions)

  summaries = documents.map(document => summarize(facts, document))
  parents = find_parents(documents, summaries, decisions)
  numbers = number_documents(parents)
  loose = loose_scans(facts, documents)
  var entries = List<Entry>()
  for index, document in documents {
    summary = summaries[index]
    attached = attached_to(summaries, parents, index)
    found = find_findings(facts, decisions, document.scans, summary, attached, loose)
    lapsed = find_lapses(decisions, documents, numbers, index, parents[index])
      .map(lapse => Finding.lapsed(lapse))
    entries.push(Entry {
      document,
      number: numbers[index],
      parent: parents[index],
      heading: summary.heading,
      reference: summary.reference,
      date: summary.date,
      is_confirmed: is_confirmed(decisions, document),
      findings: found + lapsed,
    })
  }

  prove entries.map(entry => entry.parent) == parents
  prove entries.map(entry => entry.number) == numbers
  entries
}

fn attached_to(summaries: [Summary], parents: [Size?], parent: Size) -> List<Summary> {
  var attached = List<Summary>()
  for index, summary in summaries {
    if parents[index] == parent { attached.push(summary) }
  }

  attached
}
