// Works out which sheets of a document weren't scanned, from the counters of those that were.
import ./counters { Counter, SheetNumber }

// `count` of the sheets numbered `from` to `to` are absent. That's fewer than all of them if scans
// without a counter lie in the gap, since nothing says which sheets those are.
pub data Absence { from: SheetNumber, to: SheetNumber, count: Int }

pub fn Absence.covers(self, number: Int) -> Bool { @from <= number <= @to }

pub fn Absence.is_certain(self) -> Bool { @count == @to - @from + 1 }

pub fn Absence.label(self) -> Text {
  if @from == @to { return "Sheet {@from} is absent" }
  if @is_certain() { return "Sheets {@from}–{@to} are absent" }
  "{@count} of sheets {@from}–{@to} {if @count == 1 { "is" } else { "are" }} absent"
}

// A scan with no counter. It may be any sheet between those of the counted scans on either side.
data Uncounted { after: Int, before: Int }

// `counters` has an entry for each of a document's scans that isn't blank. The first `in_run` are
// in the order that they were scanned, and the rest were filed here, so where they lie says
// nothing.
pub fn find_absences(counters: [Counter?], in_run: Size) -> List<Absence> {
  require in_run <= counters.size
  claim are_absences_of(counters, result)

  last = last_sheet(counters)
  var absences = List<Absence>(), spare = find_uncounted(counters[..in_run]), from = 1
  for number in 1..=last {
    invariant overlooks_none(counters, absences, from)
    invariant absences.all(absence => is_true(counters, absence) and absence.to < from)
    invariant if counters.all(counter => counter is not none) { spare.is_empty() }
    invariant 1 <= from <= number
      and every sheet in from..number { not is_present(counters, sheet) }
    invariant from == number or (number <= last and not is_present(counters, number))

    if has_sheet(counters, number) {
      from = number + 1
    } else if number == last or has_sheet(counters, number + 1) {
      count = fill_gap(edit spare, from, number)
      if count > 0 { absences.push(Absence { from, to: number, count }) }
      from = number + 1
    }
  }

  absences
}

// The absences are true and complete, and no sheet is in two of them.
pub spec fn are_absences_of(counters: [Counter?], absences: [Absence]) -> Bool {
  absences.all(absence => is_true(counters, absence))
    and overlooks_none(counters, absences, 1000)
    and absences.strictly_sorted((a, b) => a.to < b.from)
}

// What's absent doesn't depend on the order in which the counters are given.
pub proof fn absences_ignore_order(one: [Counter?], other: [Counter?], absences: [Absence]) {
  require is_permutation(one, other) and are_absences_of(one, absences)
  claim are_absences_of(other, absences)
}

// Nobody is sent to look for a sheet that's there, or for one that no counter speaks of.
spec fn is_true(counters: [Counter?], absence: Absence) -> Bool {
  1 <= absence.count <= absence.to - absence.from + 1
    and is_implied(counters, absence.to)
    and every number in absence.from..absence.to + 1 { not is_present(counters, number) }
}

// If every scan has a counter, each absent sheet below `end` is reported, and as certainly absent.
spec fn overlooks_none(counters: [Counter?], absences: [Absence], end: Int) -> Bool {
  if counters.all(counter => counter is not none) {
    every number in 1..end {
      if is_implied(counters, number) and not is_present(counters, number) {
        absences.any(it => it.from <= number <= it.to and it.count == it.to - it.from + 1)
      }
    }
  }
}

spec fn is_present(counters: [Counter?], number: Int) -> Bool {
  any entry in counters { entry is some(counter) and counter.number == number }
}

// A sheet once existed if a counter has that number, a later one, or a total that includes it.
spec fn is_implied(counters: [Counter?], number: Int) -> Bool {
  any entry in counters {
    entry is some(counter) and (number <= counter.number or number <= (counter.total else 0))
  }
}

fn has_sheet(counters: [Counter?], number: Int) -> Bool {
  counters.any(counter => counter?.number == number)
}

fn last_sheet(counters: [Counter?]) -> Int {
  claim result <= 999
    and every number in 1..1000 { is_implied(counters, number) == (number <= result) }

  var last = 0
  for entry in counters {
    if entry is some(counter) { last = max(last, max(counter.number, counter.total else 0)) }
  }

  last
}

fn find_uncounted(run: [Counter?]) -> List<Uncounted> {
  claim if run.all(counter => counter is not none) { result.is_empty() }

  var found = List<Uncounted>(), after = 0
  for at, entry in run {
    if entry is some(counter) {
      after = counter.number
    } else {
      next = run[at..].filter_map(later => later?.number).first_where(number => number > after)
      found.push(Uncounted { after, before: next else 1000 })
    }
  }

  found
}

// Uses up the scans that may be sheets of this gap, and returns how many sheets that leaves absent.
fn fill_gap(edit spare: List<Uncounted>, from: Int, to: Int) -> Int {
  require 1 <= from <= to <= 999
  claim result <= to - from + 1
  claim if old spare.is_empty() { result == to - from + 1 and spare.is_empty() }

  var count = to - from + 1
  while count > 0 {
    at = spare.find_where(scan => scan.after < from and to < scan.before) else break
    _ = spare.remove(at)
    count -= 1
  }

  count
}
