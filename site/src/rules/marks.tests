fn mark(kind: Kind, text: Str) -> Mark {
  Mark { kind, text, area: Area { left: 0, top: 0, right: 9, bottom: 9 } }
}

test "the last readable mark of a kind counts" {
  marks = [mark(:counter, "1/3"), mark(:counter, "2/3"), mark(:counter, "?/3")]
  expect facts_of("", marks).counter == Counter { number: 2, total: 3 }
  expect [is_used(marks, 0), is_used(marks, 1), is_used(marks, 2)] == [false, true, false]
}

test "every seal and every mention counts" {
  facts = facts_of("", [mark(:mention, "Annex A"), mark(:seal, ""), mark(:mention, "Annex B ")])
  expect facts == Facts { seals: [""], mentions: ["Annex A", "Annex B"] }
}
