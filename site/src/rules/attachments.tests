const letter = Summary { mentions: ["Annex A: Costs", "Annex B", "invoice K-44."] }
const annex_a = Summary { heading: "ANNEX A - Schedule of costs" }
const annex_b = Summary { heading: "Annex B" }
const memo = Summary { heading: "Memorandum" }

// Each document has two scans. `chosen` has the clerk's choice for each, if she has made any.
pub fn parents_of(summaries: [Summary], chosen: [Attachment] = []) -> List<Size?> {
  documents =
    List.filled_by(summaries.size, at => Document { first: at * 2, scans: [at * 2, at * 2 + 1] })
  var decisions = List.filled(summaries.size * 2, Decision {})
  for at, attachment in chosen { decisions[at * 2].choice.attachment = attachment }
  find_parents(documents, summaries, decisions)
}

test "annexes go under the letter that they follow" {
  expect parents_of([letter, annex_a, annex_b, memo]) == [none, 0, 0, none]
  expect parents_of([letter, Summary { heading: "Annex C" }]) == [none, none]
}

test "a name doesn't reach past an unrelated document, but a reference does" {
  expect parents_of([letter, memo, annex_a, Summary { reference: "K-44" }]) == [none, none, none, 0]
}

test "part of a reference isn't a match" {
  expect parents_of([letter, Summary { reference: each("K-4", "K-447", "") }]) == [none, none]
}

test "an attachment can have attachments of its own" {
  annex = Summary { ..annex_a, mentions: ["Enc. site plan"] }
  parents = parents_of([letter, annex, Summary { heading: "Site plan" }, annex_b, memo])
  expect parents == [none, 0, 1, 0, none]
  expect number_documents(parents) == [[1], [1, 1], [1, 1, 1], [1, 2], [2]]
}

test "the clerk's choice comes before the marks" {
  expect parents_of([letter, annex_a, memo], chosen: [:as_proposed, :alone, :under(1)])
    == [none, none, 0]
}

test "a document can't be put under itself" {
  expect parents_of([letter], chosen: [:under(0)]) == [none]
}
