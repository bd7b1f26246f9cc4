// Types up a box of scans from a script, which has one instruction on each line:
//
//     scan buff                    begins a scan on that paper
//     again 6                      scans the sixth a second time
//     letterhead NAME | ADDRESS
//     ends LEFT | RIGHT            a line with something at each margin
//     foot LEFT | RIGHT            the same at the foot of the page
//     title, text, hand            a heading, a typed paragraph and a handwritten one
//     line                         a typed line with no space after it
//     columns 0 30, row A | B      where a table's columns begin, and one of its rows
//     signed NAME | POSITION
//     pencil X Y | WORDS           a note that's written anywhere
//     seal X Y | RIM | MIDDLE      a round seal, and likewise `stamp` for an oblong one
//     drawing site_plan
//
// A ~ puts a blot on the character after it. Scripts are part of the program, and are typed up as
// it's built, so a mistake in one stops the build.
import ./scan {
  Drawing, Face, Phrase, Scan, Seal, SealShape, Stock, first_baseline, last_baseline, left_margin,
  line_height, paper_width, right_margin,
}

const hand_line_height = 32

type Typist { scan: Scan, y: Int = first_baseline, columns: List<Int> = [] }

pub fn type_up(script: Str) -> List<Scan> {
  var sheets = List<Typist>()
  for line in script.lines() {
    if line.is_blank() { continue }
    (instruction, rest) = line.cut(' ')
    parts = (rest else "").split('|').list().map(part => Text(part.trim()))
    match instruction {
      "scan" => sheets.push(Typist { scan: Scan { stock: stock_named(parts[0]) } })
      "again" => sheets.push(copy sheets[numbers_in(parts[0])[0] - 1])
      else => sheets[sheets.size - 1].follow(instruction, parts)
    }
  }

  sheets.map(sheet => sheet.scan)
}

fn stock_named(name: Str) -> Stock { Stock.from_name(name) else panic("no such paper") }

fn numbers_in(text: Str) -> List<Int> {
  text.words().list().map(word => word.to_int() else panic("not a number"))
}

fn Typist.follow(edit self, instruction: Str, parts: [Text]) {
  match instruction {
    "letterhead" => @letterhead(parts[0], parts[1])
    "ends" => @ends(parts[0], parts[1], advance: line_height * 2)
    "foot" => {
      @y = last_baseline
      @ends(parts[0], parts[1], advance: 0)
    }
    "title" => @centered(:title, parts[0], advance: line_height * 2)
    "text" => @paragraph(:typed, parts[0], line_height, gap: 14)
    "hand" => @paragraph(:hand, parts[0], hand_line_height, gap: hand_line_height)
    "line" => @line(left_margin, :typed, parts[0], advance: line_height)
    "columns" => @columns = numbers_in(parts[0])
    "row" => @row(parts)
    "signed" => @signature(parts[0], parts[1])
    "pencil" => @pencil(numbers_in(parts[0]), parts[1])
    "seal" => @seal(:round, parts)
    "stamp" => @seal(:oblong, parts)
    "drawing" => @scan.drawing = Drawing.from_name(parts[0]) else panic("no such drawing")
    else => panic("no such instruction")
  }
}

fn without_blot(text: Str) -> Text { text.replace("~", "") }

fn width_of(face: Face, text: Str) -> Int { face.width_of(without_blot(text).size) }

fn phrase_at(x: Int, y: Int, face: Face, text: Str) -> Phrase {
  Phrase { x, y, face, text: without_blot(text), blot: text.find('~') }
}

fn Typist.line(edit self, x: Int, face: Face, text: Str, advance: Int = 0) {
  if not text.is_empty() { @scan.phrases.push(phrase_at(x, @y, face, text)) }
  @y += advance
}

fn Typist.centered(edit self, face: Face, text: Str, advance: Int = 0) {
  @line((paper_width - width_of(face, text)) / 2 + 9, face, text, advance: advance)
}

fn Typist.ends(edit self, left: Str, right: Str, advance: Int = 0) {
  @line(left_margin, :typed, left)
  @line(right_margin - width_of(:typed, right), :typed, right, advance: advance)
}

fn Typist.letterhead(edit self, name: Str, address: Str) {
  @centered(:letterhead, name, advance: 20)
  @centered(:small_print, address, advance: 52)
  @scan.rulings.extend([@y - 40, @y - 37])
}

fn Typist.paragraph(edit self, face: Face, text: Str, height: Int, gap: Int = 0) {
  var line = ""
  for word in text.split(' ') {
    if width_of(face, "{line}{word}") > right_margin - left_margin {
      @line(left_margin, face, line.trim(), advance: height)
      line = ""
    }

    line.add("{word} ")
  }

  @line(left_margin, face, line.trim(), advance: height + gap)
}

fn Typist.row(edit self, cells: [Text]) {
  for column, cell in cells {
    @line(left_margin + Face.cell.width_of(@columns[column]), :cell, cell)
  }

  @scan.rulings.push(@y + 10)
  @y += 30
}

fn Typist.signature(edit self, name: Str, position: Str) {
  @y += 26
  @line(right_margin - width_of(:hand, name) - 24, :hand, name, advance: 28)
  @ends("", position, advance: line_height * 2)
}

fn Typist.pencil(edit self, at: [Int], text: Str) {
  @scan.phrases.push(phrase_at(at[0], at[1], :hand, text))
}

fn Typist.seal(edit self, shape: SealShape, parts: [Text]) {
  at = numbers_in(parts[0])
  @scan.seals.push(Seal { x: at[0], y: at[1], shape, legend: parts[1], detail: parts[2] })
}
