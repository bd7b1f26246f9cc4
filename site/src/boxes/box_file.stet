// The file that a box is handed on in, and what any file that's brought in holds. A saved box is
// one line of JSON that ends with a checksum, so that damage shows even inside a word or a note.
import crc
import json { Json }
import ../rules/work { Work }
import ./recognized { check_scans, read_recognized }
import ./refusal { Refusal, max_scans }
import ./scanned_box { Source }

pub data SavedBox { name: Text, source: Source, work: Work }
pub SavedBox is Json { is_saved = true }

pub const extension = ".box"

const opening = `{"scanned_box":`
const check_name = `"scanned_box_check"`

pub fn write_saved(box: SavedBox) -> Text {
  body = json.encode(box)
  "{opening}{body}{closing(body)}"
}

fn closing(body: [u8]) -> Text { ",{check_name}:\"" + Int(crc.crc32(0, body)).hex(8) + `"}` }

// A saved box has its own name, and recognized text is named after its file.
pub fn read_file(file_name: Str, file: [u8]) -> SavedBox {
  if looks_saved(file_name, trimmed(file)) {
    return read_saved(trimmed(file)) else fail Refusal.damaged
  }

  scans = read_recognized(file)
  SavedBox {
    name: without_extension(file_name),
    work: Work(scans.size),
    source: :recognized(scans),
  }
}

// Mail or an editor may have added these.
fn trimmed(file: [u8]) -> [u8] { (file.strip_prefix("\u{feff}") else file).trim() }

// The scans in a file that's to be added to a box.
pub fn read_batch(file_name: Str, file: [u8]) -> List<List<Text>> {
  claim if succeeds { read_recognized(file) == result }

  if not looks_saved(file_name, trimmed(file)) { return read_recognized(file) }

  // A saved box can't be added, but a damaged one is refused as it is when it's brought in.
  if read_saved(trimmed(file)) is none { fail Refusal.damaged }
  fail Refusal.saved_box
}

pub fn check_room(scan_count: Size, batch: [List<Text>]) {
  claim succeeds == (scan_count + batch.size <= 300)

  total = scan_count + batch.size
  if total > max_scans { fail Refusal.overfills_box(total) }
}

// Puts the batch after the box's last scan.
pub fn SavedBox.add_scans(edit self, batch: [List<Text>]) {
  require @source is :recognized(scans) and scans.size == @work.size()
  claim succeeds == (old @work.size() + batch.size <= 300)
  claim if fails { identical(self, old self) }
  claim if succeeds and old @source is :recognized(had) {
    @source is :recognized(now) and now == had + batch and now.size == @work.size()
  }

  claim @name == old @name and @work.extends(old @work)

  // The box still opens afterward.
  claim if (old self).is_sound() and check_scans(batch) returns _ { @is_sound() }

  :recognized(scans) = @source else panic("only recognized text has scans added")
  check_room(scans.size, batch)
  @work = @work.grown_to(scans.size + batch.size)
  @source = :recognized(scans + batch)
}

// A saved box is read back with the same name, scans and work, whatever its file is called.
pub proof fn saved_box_reads_back(box: SavedBox, file_name: Str) {
  require box.is_sound()
  claim if write_saved(box) returns file { read_file(file_name, file) == box }
}

// Either end is enough, so that a damaged box isn't taken for a scanner's text.
fn looks_saved(file_name: Str, file: [u8]) -> Bool {
  // Less than the whole opening could be any text, so then it goes by the name.
  is_stub = opening.bytes.starts_with(file) and file_name.ends_with(extension)
  is_stub or file.starts_with(opening) or file[max(file.size - 64, 0)..].contains(check_name)
}

fn read_saved(file: [u8]) -> SavedBox? {
  rest = try file.strip_prefix(opening)
  end = try Size.of(rest.size - closing("").size)
  body = rest[..end]
  if rest[end..] != closing(body).bytes { return none }
  box = json.decode_saved<SavedBox>(body) catch _ { return none }
  if box.is_sound() { box } else { none }
}

// A checksum can be made for anything, so this is all that the page relies on in a box.
fn SavedBox.is_sound(self) -> Bool {
  size = @work.size()
  not @name.is_empty() and @work.decisions.all(it => it.fits_box(size)) and match @source {
    :made_up(records) => records.scans.size == size
      and 1 <= size <= max_scans
      and records.example_size <= size
      and records.scans.all(scan => scan.is_sound())
    :recognized(scans) => {
      check_scans(scans) catch _ { return false }
      scans.size == size
    }
  }
}

fn without_extension(file_name: Str) -> Str {
  stem = file_name.cut_last('.').0
  if stem.is_blank() { file_name } else { stem }
}

// The name itself if no box has it, or else with the first number from 2 that makes it free.
pub fn free_name(wanted: Str, taken: [Text]) -> Text {
  claim not taken.has(result)
  claim if not taken.has(Text(wanted)) { result == wanted }

  var name = Text(wanted), number = 1
  while taken.has(name) {
    number += 1
    name = "{wanted} ({number})"
  }

  name
}
