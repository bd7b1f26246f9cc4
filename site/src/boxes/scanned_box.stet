// A box of scans, whether it's built in or was brought in.
import ../paper/boxing { mark_seal }
import ../paper/scan { Scan }
import ../paper/typed_marks { find_typed_marks }
import ../paper/typesetter { has_words_of, typeset }
import ../rules/work { Work }

// The first `example_size` scans come marked, as an example.
pub data Records { subject: Text, example_size: Size, scans: List<Scan> }

// What the scans are made from: the Waterworks' made-up records, or each scan's recognized lines.
pub type Source = made_up(Records) | recognized(List<List<Text>>)

// `texts` has all that's written on each scan, as it's compared for duplicates.
pub type ScannedBox {
  pub readonly name: Text,
  pub readonly source: Source,
  pub readonly scans: List<Scan>,
  pub readonly texts: List<Text>,
}

pub fn ScannedBox.new(name: Str, take source: Source) -> ScannedBox {
  claim if source is :recognized(sheets) {
    result.scans.size == sheets.size
      and every at, lines in sheets { has_words_of(result.scans[at], lines) }
  }

  scans = match source {
    :made_up(records) => copy records.scans
    :recognized(sheets) => sheets.map(lines => typeset(lines))
  }

  // Where recognized text has its line breaks makes no difference.
  texts = scans.map(scan => {
    if source is :made_up(_) { scan.text() } else { scan.text().replace("\n", " ") }
  })

  ScannedBox { name, source, scans, texts }
}

pub fn Source.title_for(self, name: Str) -> Text {
  if self is :made_up(records) { "{name}: {records.subject}" } else { name }
}

pub fn ScannedBox.title(self) -> Text { @source.title_for(@name) }

pub fn ScannedBox.example_size(self) -> Size {
  if @source is :made_up(records) { records.example_size } else { 0 }
}

pub fn ScannedBox.starting_work(self) -> Work {
  var work = Work(@scans.size)
  for index, scan in @scans[..@example_size()] {
    for mark in find_typed_marks(scan, []) { work.add_mark(index, mark) }
    for seal in scan.seals { work.add_mark(index, mark_seal(seal, none)) }
  }

  work
}

test "a recognized scan's text is its words, whatever the spacing and line breaks" {
  box = ScannedBox("a", :recognized([["Berth two", "", " is\tdry"], ["Berth  two is dry"], []]))
  expect box.texts == ["Berth two is dry", "Berth two is dry", ""]
}
