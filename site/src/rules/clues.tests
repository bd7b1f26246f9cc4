import time
import ./counters { read_counter }

fn sheet(counter: Str, reference: Text? = none) -> Facts {
  Facts { counter: read_counter(counter), reference }
}

fn last_seam(facts: [Facts], ruling: Ruling = :open) -> Seam {
  find_seams(facts, List.filled(facts.size, Decision { ruling })).last() else panic("no scans")
}

test "unmarked scans run on" { expect not last_seam([Facts {}, Facts {}]).is_proposed() }

test "each kind of mark can propose a boundary by itself" {
  (march, may) = (time.Date.of(1987, 3, 1), time.Date.of(1987, 5, 1))
  (before, after, clue) = each(
    (Facts {}, Facts { heading: "Invoice" }, Clue.heading),
    (Facts {}, sheet("1"), Clue.first_sheet),
    (sheet("2/2"), Facts {}, Clue.after_last),
    (sheet("1/3"), sheet("2/5"), Clue.other_total),
    (sheet("", reference: "A/1"), sheet("", reference: "A/2"), Clue.other_reference),
    (Facts { date: march }, Facts { date: may }, Clue.other_date),
    (Facts { seals: ["Director"] }, Facts {}, Clue.after_seal),
    (Facts {}, Facts { seals: ["RECEIVED 4 MAR"] }, Clue.received),
  )
  seam = last_seam([before, after])
  expect seam.clues == [clue] and seam.is_proposed()
}

test "a receipt stamp doesn't close a document" {
  expect last_seam([Facts { seals: ["Received"] }, Facts {}]).clues.is_empty()
}

test "a counter that follows on outweighs a heading, though only just" {
  seam = last_seam([sheet("1/3"), Facts { ..sheet("2/3"), heading: "Findings" }])
  expect seam.clues == [:next_sheet, :heading]
  expect not seam.is_proposed() and seam.is_close_call()
}

test "an unmarked sheet doesn't hide a change of reference" {
  facts = [sheet("", reference: "A/1"), Facts {}, sheet("", reference: "A/2")]
  expect last_seam(facts).clues == [:other_reference]
}

test "a document that was scanned twice over stays one document" {
  (first, second) = (sheet("1/2", reference: "A/1"), sheet("2/2", reference: "A/1"))
  expect last_seam([first, second, first]).clues == [:duplicate]
}

test "marks that go against a ruling only dispute it" {
  expect last_seam([sheet("1/2"), sheet("2/2")], ruling: :cut).is_disputed()
  expect last_seam([sheet("2/2"), sheet("1/2")], ruling: :joined).is_disputed()
  expect not last_seam([Facts {}, Facts {}], ruling: each(Ruling.cut, Ruling.joined)).is_disputed()
}
