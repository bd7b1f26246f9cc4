import ./counters { Counter }

const sheet = Facts { counter: Counter { number: 2, total: 3 }, reference: "A/1", text: "Pay 40" }

test "a duplicate needs the counter, the reference and the text" {
  expect compare(sheet, sheet) is :duplicate
  expect compare(sheet, Facts { ..sheet, counter: Counter { number: 1, total: 3 } })
    is :other_counter
  expect compare(sheet, Facts { ..sheet, reference: "A/2" }) is :other_reference
  expect compare(sheet, Facts { ..sheet, text: "Pay 41" }) is :other_text
}

test "two scans don't match on what's unmarked on both" {
  (uncounted, unreferenced) = (Facts { ..sheet, counter: none }, Facts { ..sheet, reference: none })
  expect compare(uncounted, uncounted) is :other_counter
  expect compare(unreferenced, unreferenced) is :no_reference
}

test "every copy points to the first, and a retyped sheet is only a lookalike" {
  retyped = Facts { ..sheet, text: "Pay 41" }
  facts = [sheet, retyped, sheet, sheet, retyped]
  document: List<Size> = [0, 1, 2, 3, 4]
  expect document.map(scan => original_of(facts, scan)) == [none, none, 0, 0, 1]
  expect document.map(scan => lookalike_of(facts, document, scan)) == [none, 0, none, none, none]
}
