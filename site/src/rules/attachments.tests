import ./references { read_reference }

const letter = Label { scans: [0, 1], mentions: ["Annex A: Costs", "Annex B", "invoice K-44."] }
const annex_a = Label { heading: "ANNEX A - Schedule of costs" }
const annex_b = Label { heading: "Annex B" }
const memo = Label { heading: "Memorandum" }

test "annexes go under the letter that they follow" {
  expect find_parents([letter, annex_a, annex_b, memo]) == [none, 0, 0, none]
  expect find_parents([letter, Label { heading: "Annex C" }]) == [none, none]
}

test "a name doesn't reach past an unrelated document, but a reference does" {
  expect find_parents([letter, memo, annex_a, Label { reference: "K-44" }]) == [none, none, none, 0]
}

test "part of a reference isn't a match" {
  expect find_parents([letter, Label { reference: each("K-4", "K-447", "") }]) == [none, none]
}

test "an attachment can have attachments of its own" {
  annex = Label { ..annex_a, mentions: ["Enc. site plan"] }
  parents = find_parents([letter, annex, Label { heading: "Site plan" }, annex_b, memo])
  expect parents == [none, 0, 1, 0, none]
  expect number_documents(parents) == [[1], [1, 1], [1, 1, 1], [1, 2], [2]]
}

test "the clerk's choice comes before the marks" {
  chosen = [letter, Label { ..annex_a, filing: :alone }, Label { ..memo, filing: :under(1) }]
  expect find_parents(chosen) == [none, none, 0]
}

test "a document can't be put under itself" {
  expect find_parents([Label { ..letter, filing: :under(0) }]) == [none]
}

// These are all different, though many are alike. Some are only references after "No.".
table Code    | text: Str     | needs_label: Bool {
  invoice     | "17/91"       | false
  next        | "18/91"       | false
  longer      | "117/91"      | false
  colon       | "HB:17/91"    | false
  hyphen      | "KM-4471"     | false
  lettered    | "SV/91/3(a)"  | false
  next_letter | "SV/91/3(b)"  | false
  unlettered  | "SV/91/3"     | false
  copy_two    | "HB/91/7 (2)" | false
  copy_three  | "HB/91/7 (3)" | false
  dated       | "HB/12/5/91"  | false
  like_a_date | "12/5/91"     | true
  twelve      | "12"          | true
  two         | "2"           | true
}

// How a mention sets a reference out. Its other figures are no references.
table Wording | before: Str          | after: Str          | has_label: Bool {
  numbered    | "No. "               | ""                  | true
  close       | "No."                | "."                 | true
  pointless   | "no "                | " of 12 April 1991" | true
  bare        | ""                   | ", in 2 copies"     | false
  bracketed   | "of 12/5/91 ("       | ")"                 | false
  labeled     | "in 12 sheets, ref:" | ""                  | false
  quoted      | "“"                  | "”"                 | false
}

test "a mention that gives a reference takes just the documents that have it, wherever they lie" (
  wanted: Code,
  wording: Wording,
  codes: List<Code>,
) {
  if wanted.needs_label and not wording.has_label { return }
  mention = "Enc. Invoice {wording.before}{wanted.text}{wording.after}"
  invoices = codes.map(code => Label { heading: "INVOICE", reference: read_reference(code.text) })
  parents = find_parents([Label { mentions: [mention] }] + invoices)
  for at, code in codes {
    expect (parents[at + 1] == 0) == (code == wanted)
    expect answers(invoices[at], mention) == (code == wanted)
  }
}

test "a heading's reference counts as a marked one does, and either is enough" (
  wanted: Code,
  in_heading: Code?,
  marked: Code?,
) {
  // A heading's reference is one word, so it can't tell these two apart.
  if in_heading is some(:copy_two | :copy_three) { return }
  annex = Label {
    heading: if in_heading is some(code) { "ANNEX NO. {code.text}" } else { "ANNEX" },
    reference: read_reference(marked?.text else ""),
  }

  is_meant = in_heading == wanted or marked == wanted or (in_heading is none and marked is none)
  expect answers(annex, "Enc. Annex No. {wanted.text}") == is_meant
}

test "a mention that gives no reference matches by name, and never by a figure in it" (code: Code) {
  mention = each("Enc. Survey of 12 April 1991", "Encl. 2 copies of the survey", "Survey, 4-Mar-87")
  reference = read_reference(code.text)
  expect answers(Label { heading: "SURVEY", reference }, mention)
  expect not answers(Label { heading: "ORDER", reference }, mention)
}
