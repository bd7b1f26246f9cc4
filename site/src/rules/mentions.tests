import ./attachments { parents_of }
import ./references { read_reference }

// These are all different, though many are alike. Some are only references after "No.".
table Code    | text: Str     | needs_label: Bool {
  invoice     | "17/91"       | false
  next        | "18/91"       | false
  longer      | "117/91"      | false
  colon       | "HB:17/91"    | false
  hyphen      | "KM-4471"     | false
  lettered    | "SV/91/3(a)"  | false
  next_letter | "SV/91/3(b)"  | false
  unlettered  | "SV/91/3"     | false
  copy_two    | "HB/91/7 (2)" | false
  copy_three  | "HB/91/7 (3)" | false
  dated       | "HB/12/5/91"  | false
  like_a_date | "12/5/91"     | true
  twelve      | "12"          | true
  two         | "2"           | true
}

// How a mention sets a reference out. Its other figures are no references.
table Wording | before: Str          | after: Str          | has_label: Bool {
  numbered    | "No. "               | ""                  | true
  close       | "No."                | "."                 | true
  pointless   | "no "                | " of 12 April 1991" | true
  bare        | ""                   | ", in 2 copies"     | false
  bracketed   | "of 12/5/91 ("       | ")"                 | false
  labeled     | "in 12 sheets, ref:" | ""                  | false
  quoted      | "“"                  | "”"                 | false
}

test "a mention that gives a reference takes just the documents that have it, wherever they lie" (
  wanted: Code,
  wording: Wording,
  codes: List<Code>,
) {
  if wanted.needs_label and not wording.has_label { return }
  mention = "Enc. Invoice {wording.before}{wanted.text}{wording.after}"
  invoices = codes.map(code => Summary { heading: "INVOICE", reference: read_reference(code.text) })
  parents = parents_of([Summary { mentions: [mention] }] + invoices)
  for at, code in codes {
    expect (parents[at + 1] == 0) == (code == wanted)
    expect matches(mention, invoices[at]) == (code == wanted)
  }
}

test "a heading's reference counts as a marked one does, and either is enough" (
  wanted: Code,
  in_heading: Code?,
  marked: Code?,
) {
  // A heading's reference is one word, so it can't tell these two apart.
  if in_heading is some(:copy_two | :copy_three) { return }
  annex = Summary {
    heading: if in_heading is some(code) { "ANNEX NO. {code.text}" } else { "ANNEX" },
    reference: read_reference(marked?.text else ""),
  }

  is_meant = in_heading == wanted or marked == wanted or (in_heading is none and marked is none)
  expect matches("Enc. Annex No. {wanted.text}", annex) == is_meant
}

test "a mention that gives no reference matches by name, and never by a figure in it" (code: Code) {
  mention = each("Enc. Survey of 12 April 1991", "Encl. 2 copies of the survey", "Survey, 4-Mar-87")
  reference = read_reference(code.text)
  expect matches(mention, Summary { heading: "SURVEY", reference })
  expect not matches(mention, Summary { heading: "ORDER", reference })
}
