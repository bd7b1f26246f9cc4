const letter = Label { scans: [0, 1], mentions: ["Annex A: Costs", "Annex B", "invoice K-44."] }
const annex_a = Label { heading: "ANNEX A - Schedule of costs" }
const annex_b = Label { heading: "Annex B" }
const memo = Label { heading: "Memorandum" }

test "annexes go under the letter that they follow" {
  expect find_parents([letter, annex_a, annex_b, memo]) == [none, 0, 0, none]
  expect find_parents([letter, Label { heading: "Annex C" }]) == [none, none]
}

test "a name doesn't reach past an unrelated document, but a reference does" {
  expect find_parents([letter, memo, annex_a, Label { reference: "K-44" }]) == [none, none, none, 0]
}

test "part of a reference isn't a match" {
  expect find_parents([letter, Label { reference: each("K-4", "K-447", "") }]) == [none, none]
}

test "an attachment can have attachments of its own" {
  annex = Label { ..annex_a, mentions: ["Enc. site plan"] }
  parents = find_parents([letter, annex, Label { heading: "Site plan" }, annex_b, memo])
  expect parents == [none, 0, 1, 0, none]
  expect number_documents(parents) == [[1], [1, 1], [1, 1, 1], [1, 2], [2]]
}

test "the clerk's choice comes before the marks" {
  chosen = [letter, Label { ..annex_a, filing: :alone }, Label { ..memo, filing: :under(1) }]
  expect find_parents(chosen) == [none, none, 0]
}

test "a document can't be put under itself" {
  expect find_parents([Label { ..letter, filing: :under(0) }]) == [none]
}
