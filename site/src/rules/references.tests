test "a reference loses its label, and nothing else" {
  expect read_reference(each("Our ref: ENG/87/114", "ref.:eng/87/114", "No. ENG/87/114."))
    == "ENG/87/114"
  expect read_reference("FIN  87/114") == "FIN 87/114"
  expect read_reference(each("", "Our ref:", "ENG/87/1?4")) is none
}

table Stem | text: Str {
  letters  | "sv"
  number   | "12"
  accented | "Řád"
  grouped  | "(a)3"
}

// What may follow a reference's stem, any number of times.
table Part | text: Str {
  slash    | "/91"
  hyphen   | "-b"
  colon    | ":8"
  point    | ".4"
  word     | " bis"
  spaced   | " / 7"
  comma    | ", 5"
  dash     | " – c"
  round    | "(a)"
  apart    | " (2)"
  square   | "[ii]"
  nested   | "(b(i))"
  mixed    | "\{1[x]}"
  angled   | "<d>"
  short    | " (rev.)"
}

// The label and the punctuation round a reference.
table Setting | before: Str    | after: Str {
  bare        | ""             | ""
  labeled     | "Our ref: "    | ""
  close       | "ref.:"        | "."
  numbered    | "File No. "    | ","
  all_inside  | "(Ref: "       | ")."
  bracketed   | "Ref: ("       | ")"
  squared     | "[Your ref "   | " ]"
  dashed      | "Reference - " | " -"
  quoted      | "Ref: \""      | "\";"
  curly       | "Ref – “"      | "”"
}

test "a reference is read as it's written, in capitals, whatever signs are in it or round it" (
  stem: Stem,
  parts: List<Part>,
  setting: Setting,
) {
  reference = "{stem.text}{parts.map(part => part.text).join("")}"
  expect read_reference("{setting.before}{reference}{setting.after}") == unicode.upper(reference)
}

test "the other party's reference loses its label too" {
  expect read_reference(each("Your ref: MT/204/91", "YOUR REFERENCE MT/204/91")) == "MT/204/91"
}
