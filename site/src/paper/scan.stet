// A scan: what's written on it, and where. Each face has a fixed width for a column of writing, so
// the place of every word is known without measuring anything.
import unicode
import ../rules/marks { Area, Coordinate }
import ./direction { drawing_order }

pub const paper_width = 600
pub const paper_height = 848
pub const left_margin = 66
pub const right_margin = 552
pub const first_baseline = 78
pub const last_baseline = 800
pub const line_height = 23

// How large writing is, in fifteenths of its face's size.
pub const full_scale = 15
pub type Scale = Int where 1 <= it <= full_scale

pub fn scaled(length: Int, scale: Scale) -> Int { length * scale / full_scale }

// `typed_title` looks just like `typed`. It tells which piece of recognized text is the heading.
pub table Face | size: Int | advance: F64 {
  typed        | 15        | 9.0
  typed_title  | 15        | 9.0
  title        | 17        | 11.0
  cell         | 14        | 8.4
  letterhead   | 21        | 15.0
  small_print  | 11        | 5.2
  hand         | 21        | 9.4
}

// A stretch of writing on one baseline. `blot` is the position of a character that ink has covered,
// and only ASCII has one.
pub data Phrase {
  x: Int,
  y: Int,
  face: Face,
  text: Text,
  blot: Size? = none,
  scale: Scale = full_scale,
}

pub type SealShape = round | oblong

// `x` and `y` are its middle.
pub data Seal { x: Int, y: Int, shape: SealShape, legend: Text, detail: Text }

// Plain paper is kept for recognized text.
pub type Stock = white | buff | carbon | lined | plain
pub type Drawing = site_plan | route_map

pub data Scan {
  stock: Stock = :white,
  phrases: List<Phrase> = [],
  seals: List<Seal> = [],
  // How far down the page each printed line is ruled.
  rulings: List<Int> = [],
  drawing: Drawing? = none,
}

// A character takes one column with its accents, or two if it's wide, as Chinese is.
pub fn columns_of(text: Str) -> Int {
  if is_plain_latin(text) { return text.char_count() }
  var columns = text.count(" ")
  for word in text.split(' ') {
    for sign in unicode.graphemes(word) { columns += unicode.display_width(sign).clamp(1, 2) }
  }

  columns
}

// A typewriter's font has these signs, and gives each the same width.
pub fn is_plain_latin(text: Str) -> Bool { text.chars.all(sign => sign < '\u{300}') }

pub fn Face.width_of(self, columns: Int, scale: Scale = full_scale) -> Int {
  width = F64(columns) * @advance * (F64(scale) / F64(full_scale))
  width.round().to_int() else panic("a line is only so long")
}

pub fn Phrase.font_size(self) -> Int { scaled(@face.size, @scale) }

// The area of the columns from `start` up to `end`.
pub fn Phrase.area_of(self, start: Int, end: Int) -> Area {
  area_within_paper(
    @x + @face.width_of(start, scale: @scale),
    @y - @font_size() * 4 / 5,
    @x + @face.width_of(end, scale: @scale),
    @y + @font_size() / 4,
  )
}

pub fn Phrase.area(self) -> Area { @area_of(0, columns_of(@text)) }

pub data Word { area: Area, text: Text, face: Face, scale: Scale }

// They're in the order that they're read.
pub fn Phrase.words(self) -> List<Word> {
  texts = @text.split(' ').list()
  var starts = List.filled(texts.size, 0), column = 0
  for at in drawing_order(texts) {
    starts[at] = column
    column += columns_of(texts[at]) + 1
  }

  var words = List<Word>()
  for at, text in texts {
    area = @area_of(starts[at], starts[at] + columns_of(text))
    if not text.is_empty() { words.push(Word { area, text, face: @face, scale: @scale }) }
  }

  words
}

// Whether it's a scanner's recognized text, and not one of the made-up records.
pub fn Scan.is_recognized(self) -> Bool { @stock is :plain }

// A sheet is shrunk as a whole.
pub fn Scan.scale(self) -> Scale { @phrases.first()?.scale else full_scale }

pub fn Seal.area(self) -> Area {
  (across, down) = if @shape is :round { (58, 58) } else { (80, 36) }
  area_within_paper(@x - across, @y - down, @x + across, @y + down)
}

// Whether a mark with this area is of a seal, whatever kind it's been given. Such a mark has taken
// none of the writing that runs through it.
pub fn Scan.has_seal_at(self, area: Area) -> Bool { @seals.any(seal => seal.area() == area) }

pub fn Seal.text(self) -> Text { "{@legend} {@detail}" }

// All that's written or stamped on the scan. A copy with a note in its margin has other text.
pub fn Scan.text(self) -> Text {
  (@phrases.map(phrase => phrase.text) + @seals.map(seal => seal.text())).join("\n")
}

// Whether a scan that came from a file can be drawn and marked.
pub fn Scan.is_sound(self) -> Bool {
  @seals.all(seal => is_on_paper(seal.x, seal.y)) and @phrases.all(phrase => {
    bytes = phrase.text.bytes
    is_on_paper(phrase.x, phrase.y)
      and bytes.any(byte => byte != ' ')
      and (phrase.blot is not some(at) or (at < bytes.size and bytes.all(byte => byte < 128)))
  })
}

fn is_on_paper(x: Int, y: Int) -> Bool { 0 <= x <= paper_width and 0 <= y <= paper_height }

pub fn area_within_paper(left: Int, top: Int, right: Int, bottom: Int) -> Area {
  Area {
    left: Coordinate(left.clamp(0, paper_width)),
    top: Coordinate(top.clamp(0, paper_height)),
    right: Coordinate(right.clamp(0, paper_width)),
    bottom: Coordinate(bottom.clamp(0, paper_height)),
  }
}
