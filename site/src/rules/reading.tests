test "counters are read in the ways that typists write them" {
  expect read_counter(each("Page 2 of 4", "2/4", "Sheet 2 of 4", "p.2 / 4"))
    == Counter { number: 2, total: 4 }
  expect read_counter(each("- 2 -", "– 2 –", "2", "(2)", "Sheet No. 2")) == Counter { number: 2 }
}

test "what isn't surely a counter isn't read as one" {
  expect read_counter(each("", "Page ? of 4", "Page 5 of 4", "0", "1987", "12.03.87", "2 pumps"))
    is none
}

test "any counter reads back from its label" (counter: Counter) {
  is_possible = counter.number <= (counter.total else 999)
  expect read_counter(counter.label()) == if is_possible { counter } else { none }
}

test "a counter that has lost its number isn't read, and one that's cut short keeps it" (
  counter: Counter,
) {
  (number, total) = (counter.number, max(counter.number, counter.total else 0))
  for label in ["", "Page ", "Sheet No. ", "p.", "- "] {
    for between in [" of ", " OF ", "/", " / "] {
      expect read_counter("{label}{between}{total}") is none
      expect read_counter("{label}{number}{between}") == Counter { number }
      expect read_counter("{label}{number}{between}{total}") == Counter { number, total }
    }
  }
}

test "dates are read with the day first" {
  text = each("4 March 1987", "Korvat, 4 MAR 1987", "Date: 04.03.1987", "4/3/87", "1987-03-04")
  expect read_date(text) == time.Date.of(1987, 3, 4)
  expect read_date("4.3.05") == time.Date.of(2005, 3, 4)
  expect read_date(each("", "March 1987", "31 February 1987", "1? March 1987", "4 Ma 1987")) is none
}

test "a year of two digits is from 1930 to 2029" {
  expect ["1.1.30", "1.1.99", "1.1.00", "1.1.29"].map(text => read_date(text)?.year else 0)
    == [1930, 1999, 2000, 2029]
}

test "a reference loses its label, and nothing else" {
  expect read_reference(each("Our ref: ENG/87/114", "ref.:eng/87/114", "No. ENG/87/114."))
    == "ENG/87/114"
  expect read_reference("FIN  87/114") == "FIN 87/114"
  expect read_reference(each("", "Our ref:", "ENG/87/1?4")) is none
}

table Stem | text: Str {
  letters  | "sv"
  number   | "12"
  accented | "Řád"
  grouped  | "(a)3"
}

// What may follow a reference's stem, any number of times.
table Part | text: Str {
  slash    | "/91"
  hyphen   | "-b"
  colon    | ":8"
  point    | ".4"
  word     | " bis"
  spaced   | " / 7"
  comma    | ", 5"
  dash     | " – c"
  round    | "(a)"
  apart    | " (2)"
  square   | "[ii]"
  nested   | "(b(i))"
  mixed    | "\{1[x]}"
  angled   | "<d>"
  short    | " (rev.)"
}

// The label and the punctuation round a reference.
table Setting | before: Str    | after: Str {
  bare        | ""             | ""
  labeled     | "Our ref: "    | ""
  close       | "ref.:"        | "."
  numbered    | "File No. "    | ","
  all_inside  | "(Ref: "       | ")."
  bracketed   | "Ref: ("       | ")"
  squared     | "[Your ref "   | " ]"
  dashed      | "Reference - " | " -"
  quoted      | "Ref: \""      | "\";"
  curly       | "Ref – “"      | "”"
}

test "a reference is read as it's written, in capitals, whatever signs are in it or round it" (
  stem: Stem,
  parts: List<Part>,
  setting: Setting,
) {
  reference = "{stem.text}{parts.map(part => part.text).join("")}"
  expect read_reference("{setting.before}{reference}{setting.after}") == unicode.upper(reference)
}

test "any text can be read without a panic" (text: Text) {
  _ = (read_counter(text), read_date(text), read_reference(text))
}

test "the other party's reference loses its label too" {
  expect read_reference(each("Your ref: MT/204/91", "YOUR REFERENCE MT/204/91")) == "MT/204/91"
}

test "a date's day may be an ordinal" {
  expect read_date("12th June 1991") == time.Date.of(1991, 6, 12)
  expect read_date(each("31st June 1991", "th June 1991", "12x June 1991", "1stth June 1991"))
    is none
  expect read_date(each("12 6th 1991", "12 June 91st")) is none
}
