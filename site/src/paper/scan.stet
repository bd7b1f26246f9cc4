// A made-up scan: what's written on it, and where. Its text is ASCII, and each face has a fixed
// width for a character, so the place of every word is known without measuring anything.
import ../rules/marks { Area, Coordinate }

pub const paper_width = 600
pub const paper_height = 848

pub table Face | size: Int | advance: F64 {
  typed        | 15        | 9.0
  title        | 17        | 11.0
  cell         | 14        | 8.4
  letterhead   | 21        | 15.0
  small_print  | 11        | 5.2
  hand         | 21        | 9.4
}

// A stretch of writing on one baseline. `blot` is the position of a character that ink has covered.
pub data Phrase { x: Int, y: Int, face: Face, text: Text, blot: Size? = none }

pub type SealShape = round | oblong

// `x` and `y` are its middle.
pub data Seal { x: Int, y: Int, shape: SealShape, legend: Text, detail: Text }

pub type Stock = white | buff | carbon | lined
pub type Drawing = site_plan | route_map

pub data Scan {
  stock: Stock = :white,
  phrases: List<Phrase> = [],
  seals: List<Seal> = [],
  // How far down the page each printed line is ruled.
  rulings: List<Int> = [],
  drawing: Drawing? = none,
}

pub fn Face.width_of(self, characters: Int) -> Int {
  (F64(characters) * @advance).round().to_int() else panic("a line is only so long")
}

// The area of the characters from `start` up to `end`.
pub fn Phrase.area_of(self, start: Size, end: Size) -> Area {
  area_within_paper(
    @x + @face.width_of(start),
    @y - @face.size * 4 / 5,
    @x + @face.width_of(end),
    @y + @face.size / 4,
  )
}

pub fn Phrase.area(self) -> Area { @area_of(0, @text.size) }

pub fn Seal.area(self) -> Area {
  (across, down) = if @shape is :round { (58, 58) } else { (80, 36) }
  area_within_paper(@x - across, @y - down, @x + across, @y + down)
}

// Whether a mark with this area is of a seal, whatever kind it's been given. Such a mark has taken
// none of the writing that runs through it.
pub fn Scan.has_seal_at(self, area: Area) -> Bool { @seals.any(seal => seal.area() == area) }

pub fn Seal.text(self) -> Text { "{@legend} {@detail}" }

// All that's written or stamped on the scan. A copy with a note in its margin has other text.
pub fn Scan.text(self) -> Text {
  (@phrases.map(phrase => phrase.text) + @seals.map(seal => seal.text())).join("\n")
}

pub fn area_within_paper(left: Int, top: Int, right: Int, bottom: Int) -> Area {
  Area {
    left: Coordinate(left.clamp(0, paper_width)),
    top: Coordinate(top.clamp(0, paper_height)),
    right: Coordinate(right.clamp(0, paper_width)),
    bottom: Coordinate(bottom.clamp(0, paper_height)),
  }
}
