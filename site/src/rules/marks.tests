import ../samples { mark_of }

test "the last readable mark of a kind counts" {
  marks = [mark_of(:counter, "1/3"), mark_of(:counter, "2/3"), mark_of(:counter, "?/3")]
  expect facts_of("", marks).counter == Counter { number: 2, total: 3 }
  expect [is_used(marks, 0), is_used(marks, 1), is_used(marks, 2)] == [false, true, false]
}

test "every seal and every mention counts" {
  facts =
    facts_of("", [mark_of(:mention, "Annex A"), mark_of(:seal, ""), mark_of(:mention, "Annex B ")])
  expect facts == Facts { seals: [""], mentions: ["Annex A", "Annex B"] }
}
