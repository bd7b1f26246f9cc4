import time
import ../rules/marks { Facts, Kind, facts_of }
import ../samples { mark_of }
import ./boxing { mark_at }
import ./typesetter { typeset }
import ./typist { type_up }

const letter = type_up("""
  scan white
  ends Ref: A/1 | 1~2 March 1987
  title ORDER
  line The annex was lost on 8 March 1987.
  line Enc. Annex A
  pencil 290 700 | (1)
  seal 220 400 | WATERWORKS | BOARD
  """)[0]

test "prose, handwriting, blots and seals are left for the clerk" {
  expect find_typed_marks(letter, []).map(it => it.text) == ["Ref: A/1", "ORDER", "Enc. Annex A"]
}

test "nothing is found twice, or in place of her own mark" {
  expect find_typed_marks(letter, find_typed_marks(letter, [])).is_empty()

  hers = mark_of(:heading, "Mine")
  expect find_typed_marks(letter, [hers]).map(it => it.text) == ["Ref: A/1", "Enc. Annex A"]
}

fn found_on(lines: [Text]) -> List<Text> {
  find_typed_marks(typeset(lines), []).map(mark => "{mark.kind.name}: {mark.text}")
}

fn found(text: Str) -> List<Text> { found_on(text.split('\n').list().map(line => Text(line))) }

test "the heading is the last piece near the top that's in capitals and has a word of four letters" {
  expect found("KORVAT BOARD\nŘÁD PŘÍSTAVU  Draft\nTO ALL\nA.B.C.D\n港港港港")
    == ["heading: ŘÁD PŘÍSTAVU"]
  expect found("ANNEX A: SOUNDINGS\nPAGE 1 OF 3\n4 JUNE 1991\nOUR REF: PORT/1\nENC. CHART") == [
    "heading: ANNEX A: SOUNDINGS", "counter: PAGE 1 OF 3", "date: 4 JUNE 1991",
    "reference: OUR REF: PORT/1", "mention: ENC. CHART",
  ]
  expect found("a\n\n".repeat(9) + "ПРИКАЗ\nELEVENTH") == ["heading: ПРИКАЗ"]
  expect found("R\u{30c}A\u{301}D\nORDER of the day").is_empty()
}

test "what a scanner couldn't make out is left for the clerk" {
  expect found("WHO PAYS?\nPAGE ? OF 3\n?\n1? May 1991") == ["heading: WHO PAYS?"]
}

test "a piece that says it's a counter is found wherever it stands" {
  piece = each("Page 2", "SHEET 2 OF 3", "p. 2", "Sheet No. 2", "- 2 -", "–2–")
  expect found_on(["Minutes", "Dues    {piece}", "Signed"]) == ["counter: {piece}"]
}

test "a figure in the body of a scan isn't a counter" {
  piece = each("2", "(2)", "2.", "2/3", "2 of 3", "2.50", "2-3", "12,400")
  expect found_on(["Minutes", "Dues    {piece}", "Signed"]).is_empty()
}

test "a plain counter is found alone on the first or last line" {
  piece = each("2", "(2)", "2/3", "2 of 3")
  expect found_on(["Minutes", piece]) == ["counter: {piece}"]
  expect found_on([piece, "Minutes"]) == ["counter: {piece}"]
}

test "other figures aren't counters even there" {
  line = each("2.", "2.50", "2-3", "12,400", "1991", "2    Dues")
  expect found_on(["Minutes", line]).is_empty() and found_on([line, "Minutes"]).is_empty()
}

// Where a piece of each form is a counter. N and M stand for numbers.
type Reach = anywhere | at_an_end | nowhere

table Form   | text: Str      | reach: Reach {
  page       | "Page N"       | :anywhere
  sheet      | "sheet N of M" | :anywhere
  short      | "P.N/M"        | :anywhere
  hyphens    | "- N -"        | :anywhere
  dashes     | "—N—"          | :anywhere
  bare       | "N"            | :at_an_end
  bracketed  | "(N)"          | :at_an_end
  stroke     | "N/M"          | :at_an_end
  out_of     | "N OF M"       | :at_an_end
  paragraph  | "N."           | :nowhere
  item       | "N)"           | :nowhere
  price      | "N.M"          | :nowhere
  thousands  | "N,M"          | :nowhere
  range      | "N-M"          | :nowhere
  negative   | "-N"           | :nowhere
  debit      | "(N.M)"        | :nowhere
  dashed_sum | "- N.M -"      | :nowhere
  shillings  | "N/-"          | :nowhere
  pence      | "N p"          | :nowhere
  share      | "N%"           | :nowhere
  prose      | "Dues"         | :nowhere
}

type Cell { form: Form, number: u8, more: u8 }

fn Cell.text(self) -> Text {
  number = Int(@number) + 1
  @form.text.replace("N", "{number}").replace("M", "{number + @more}")
}

test "on any sheet of figures, just the counters are found" (drawn: List<List<Cell>>) {
  rows = drawn.first_items(6).map(row => row.first_items(3))
  written = rows.filter(row => not row.is_empty())
  var expected = List<Text>()
  for at, row in written {
    is_alone_at_an_end = row.size == 1 and (at == 0 or at == written.size - 1)
    for cell in row {
      if cell.form.reach is :anywhere or (cell.form.reach is :at_an_end and is_alone_at_an_end) {
        expected.push("counter: {cell.text()}")
      }
    }
  }

  expect found_on(rows.map(row => row.map(cell => cell.text()).join("  "))) == expected
}

test "a number after No. is a reference, unless it is a sheet's" {
  expect found_on(["ORDER", "No. 12/91"]) == ["heading: ORDER", "reference: No. 12/91"]
  expect found_on(["Minutes", "No. 2"]) == ["reference: No. 2"]
  expect found_on(["No. 2", "Minutes"]) == ["reference: No. 2"]
  expect found_on(["Minutes", "Sheet No. 2"]) == ["counter: Sheet No. 2"]
}

// A piece that's alone on a scan is found as this kind, and a click on it makes the same mark, both
// in recognized text and in a made-up box. Returns what the scan is then known by.
fn facts_from(piece: Str, kind: Kind) -> Facts {
  (recognized, made_up) = (typeset([piece]), type_up("scan white\nline {piece}")[0])
  marks = find_typed_marks(recognized, [])
  expect marks.map(mark => mark.kind) == [kind] and find_typed_marks(made_up, []) == marks
  for scan in [recognized, made_up] { expect mark_at(scan, 70, 74, none) == marks[0] }
  facts_of("", marks)
}

// Small parts could be a counter's or a date's.
type Part = Int where 1 <= it <= 120

test "any number that follows No. is the scan's reference" (first: Part, rest: List<Part>) {
  for between in ["/", "-", "."] {
    number = ([first] + rest.first_items(2)).map(part => part.zero_pad(2)).join(between)
    for label in ["No. ", "NO. ", "no. ", "No.", "No ", "No: "] {
      expect facts_from("{label}{number}", :reference) == Facts { reference: number }
    }
  }
}

test "the first date is found, and the first reference that isn't the other party's" {
  expect found_on(["Our ref: HB/91/12", "Your ref: MT/204/91"]) == ["reference: Our ref: HB/91/12"]
  expect found_on(["Ref: NT/88  9 May 1991", "23 April 1991  Bolts"])
    == ["reference: Ref: NT/88", "date: 9 May 1991"]
}

// What a piece is to the person who reads the sheet. # stands for a day's number.
table Entry      | text: Str                   | kind: Kind? {
  our_ref        | "Our ref: HB/#"             | :reference
  ref            | "REF: PORT/#"               | :reference
  serial         | "No. #"                     | :reference
  dated_ref      | "Ref: HB/#/5/91"            | :reference
  unclear_ref    | "Ref: HB/#?"                | :reference
  your_ref       | "Your ref: MT/#"            | none
  your_dated_ref | "Your ref #.5.91"           | none
  your_capitals  | "YOUR REF: MT/#"            | none
  your_number    | "YOUR REF. #"               | none
  your_reference | "YOUR REFERENCE: MT/#"      | none
  date           | "# May 1991"                | :date
  date_capitals  | "# JULY 1991"               | :date
  unclear_date   | "# May 199?"                | :date
  heading        | "ORDER #"                   | :heading
  your_heading   | "YOUR REFUND #"             | :heading
  testimonial    | "YOUR REFERENCE FOR HIM"    | :heading
  prose          | "It was sent on # May 1991" | none
}

type Day = Int where 1 <= it <= 28

test "a sheet gets its own first reference and date, and its last heading" (
  drawn: List<List<(Entry, Day)>>,
) {
  rows = drawn.first_items(10).map(row => {
    row.first_items(3).map(((entry, day)) => (entry.kind, entry.text.replace("#", "{day}")))
  })

  pieces = rows.flat_map(row => row)
  marks = find_typed_marks(typeset(rows.map(row => row.map(piece => piece.1).join("  "))), [])
  for kind in Kind.all {
    texts = pieces.filter(piece => piece.0 == kind).map(piece => piece.1)
    chosen = if kind is :heading { texts.last_items(1) } else { texts.first_items(1) }
    expect marks.filter(mark => mark.kind == kind).map(mark => mark.text)
      == chosen.filter(text => not text.has('?'))
  }
}

test "a notice in capitals has its own reference, and its first date though that's an ordinal" {
  expect found_on([
    "NOTICE",
    "YOUR REF: MT/9",
    "OUR REF: HB/3    1ST JUNE 1991",
    "REF: HB/4",
    "22 JULY 1991",
  ]) == ["heading: NOTICE", "reference: OUR REF: HB/3", "date: 1ST JUNE 1991"]
}

test "Encl. is found" {
  expect found_on(["Encl. Statement of account"]) == ["mention: Encl. Statement of account"]
}

test "any day is the scan's date, however it ends, and is found or clicked in any box" (
  day: Day,
  month: u8,
) {
  (number, name) = [(1, "Jan"), (5, "May"), (6, "JUNE"), (9, "Sept."), (12, "December")][month % 5]
  for ending in ["", "st", "nd", "rd", "th", "ST", "ND", "RD", "TH"] {
    for year in [" 1991", ", 1991", " 91"] {
      expect facts_from("{day}{ending} {name}{year}", :date)
        == Facts { date: time.Date.of(1991, number, day) }
    }
  }
}

test "an enclosure is a mention, however it's shortened, and is found or clicked in any box" {
  label = each("Enc.", "Encl.", "ENC.", "ENCL.", "enc", "encl", "Enc:", "Encl.:")
  piece = label + each("", " Annex A", " STATEMENT", " Ref: NT/88", " Letter of 9th May 1991")
  expect facts_from(piece, :mention) == Facts { mentions: [piece] }
}
