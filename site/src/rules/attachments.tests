import ./references { read_reference }

const letter = Summary { mentions: ["Annex A: Costs", "Annex B", "invoice K-44."] }
const annex_a = Summary { heading: "ANNEX A - Schedule of costs" }
const annex_b = Summary { heading: "Annex B" }
const memo = Summary { heading: "Memorandum" }

// Each document has two scans. `chosen` has the clerk's choice for each, if she has made any.
fn parents_of(summaries: [Summary], chosen: [Filing] = []) -> List<Size?> {
  documents =
    List.filled_by(summaries.size, at => Document { first: at * 2, scans: [at * 2, at * 2 + 1] })
  var decisions = List.filled(summaries.size * 2, Decision {})
  for at, filing in chosen { decisions[at * 2].filing = filing }
  find_parents(documents, summaries, decisions)
}

test "annexes go under the letter that they follow" {
  expect parents_of([letter, annex_a, annex_b, memo]) == [none, 0, 0, none]
  expect parents_of([letter, Summary { heading: "Annex C" }]) == [none, none]
}

test "a name doesn't reach past an unrelated document, but a reference does" {
  expect parents_of([letter, memo, annex_a, Summary { reference: "K-44" }]) == [none, none, none, 0]
}

test "part of a reference isn't a match" {
  expect parents_of([letter, Summary { reference: each("K-4", "K-447", "") }]) == [none, none]
}

test "an attachment can have attachments of its own" {
  annex = Summary { ..annex_a, mentions: ["Enc. site plan"] }
  parents = parents_of([letter, annex, Summary { heading: "Site plan" }, annex_b, memo])
  expect parents == [none, 0, 1, 0, none]
  expect number_documents(parents) == [[1], [1, 1], [1, 1, 1], [1, 2], [2]]
}

test "the clerk's choice comes before the marks" {
  expect parents_of([letter, annex_a, memo], chosen: [:as_proposed, :alone, :under(1)])
    == [none, none, 0]
}

test "a document can't be put under itself" {
  expect parents_of([letter], chosen: [:under(0)]) == [none]
}

// These are all different, though many are alike. Some are only references after "No.".
table Code    | text: Str     | needs_label: Bool {
  invoice     | "17/91"       | false
  next        | "18/91"       | false
  longer      | "117/91"      | false
  colon       | "HB:17/91"    | false
  hyphen      | "KM-4471"     | false
  lettered    | "SV/91/3(a)"  | false
  next_letter | "SV/91/3(b)"  | false
  unlettered  | "SV/91/3"     | false
  copy_two    | "HB/91/7 (2)" | false
  copy_three  | "HB/91/7 (3)" | false
  dated       | "HB/12/5/91"  | false
  like_a_date | "12/5/91"     | true
  twelve      | "12"          | true
  two         | "2"           | true
}

// How a mention sets a reference out. Its other figures are no references.
table Wording | before: Str          | after: Str          | has_label: Bool {
  numbered    | "No. "               | ""                  | true
  close       | "No."                | "."                 | true
  pointless   | "no "                | " of 12 April 1991" | true
  bare        | ""                   | ", in 2 copies"     | false
  bracketed   | "of 12/5/91 ("       | ")"                 | false
  labeled     | "in 12 sheets, ref:" | ""                  | false
  quoted      | "“"                  | "”"                 | false
}

test "a mention that gives a reference takes just the documents that have it, wherever they lie" (
  wanted: Code,
  wording: Wording,
  codes: List<Code>,
) {
  if wanted.needs_label and not wording.has_label { return }
  mention = "Enc. Invoice {wording.before}{wanted.text}{wording.after}"
  invoices = codes.map(code => Summary { heading: "INVOICE", reference: read_reference(code.text) })
  parents = parents_of([Summary { mentions: [mention] }] + invoices)
  for at, code in codes {
    expect (parents[at + 1] == 0) == (code == wanted)
    expect answers(invoices[at], mention) == (code == wanted)
  }
}

test "a heading's reference counts as a marked one does, and either is enough" (
  wanted: Code,
  in_heading: Code?,
  marked: Code?,
) {
  // A heading's reference is one word, so it can't tell these two apart.
  if in_heading is some(:copy_two | :copy_three) { return }
  annex = Summary {
    heading: if in_heading is some(code) { "ANNEX NO. {code.text}" } else { "ANNEX" },
    reference: read_reference(marked?.text else ""),
  }

  is_meant = in_heading == wanted or marked == wanted or (in_heading is none and marked is none)
  expect answers(annex, "Enc. Annex No. {wanted.text}") == is_meant
}

test "a mention that gives no reference matches by name, and never by a figure in it" (code: Code) {
  mention = each("Enc. Survey of 12 April 1991", "Encl. 2 copies of the survey", "Survey, 4-Mar-87")
  reference = read_reference(code.text)
  expect answers(Summary { heading: "SURVEY", reference }, mention)
  expect not answers(Summary { heading: "ORDER", reference }, mention)
}
