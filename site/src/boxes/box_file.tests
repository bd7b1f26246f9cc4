import unicode
import ../paper/scan { Phrase, Scan }
import ../paper/typed_marks { find_typed_marks }
import ./boxes { BoxName }
import ./scanned_box { Records, ScannedBox }

fn small_box() -> SavedBox {
  var box = read_file("Řád.txt", "ŘÁD\u{c}Page 2")
  box.work.write_note(1, "Asked the \"pilot\"\n")
  box.work.attach(1, :under(0))
  box
}

test "recognized text comes unmarked, and is named after its file" {
  expect read_file("harbour.txt", "a\u{c}b")
    == SavedBox { name: "harbour", source: :recognized([["a"], ["b"]]), work: Work(2) }
  expect ["v1.2.txt", "README", ".txt"].map(name => read_file(name, "a").name)
    == ["v1.2", "README", ".txt"]
  expect read_file("a.json", `{"a":1}`).source == :recognized([[`{"a":1}`]])
}

test "a scan of a few signs isn't taken for a saved box that's cut short" {
  text = each("\{", `{"s`)
  expect read_file("a.txt", "{text}\r\n").source == :recognized([[text]])
}

test "a name that's taken gets the first free number" {
  expect free_name("a", ["b", "a (2)"]) == "a"
  expect free_name("a", ["a (4)", "a", "a (2)"]) == "a (3)"
  expect free_name("a (2)", ["a (2)"]) == "a (2) (2)"
}

test "a built-in box reads back as it was saved, whatever its file is called" {
  box = each(BoxName.all).open()
  saved = SavedBox { name: box.name, source: box.source, work: box.starting_work() }
  expect read_file("other.txt", write_saved(saved)) == saved
}

test "a saved box is taken with a byte-order mark or a last line ending" {
  expect read_file("a", "\u{feff}{write_saved(small_box())}\r\n") == small_box()
}

test "a saved box that's cut short anywhere, or has any byte changed or lost, is refused" {
  file = write_saved(small_box()).into_bytes()
  for at in 0..file.size {
    expect read_file(if at >= opening.size { "a" } else { "a.box" }, file[..at]) fails :damaged
    expect read_file("a", concat([file[..at], file[at + 1..]])) fails :damaged
    for byte in [file[at] ^ 1, 0, ' ', '\n'] {
      if byte == file[at] { continue }
      expect read_file("a", concat([file[..at], [byte], file[at + 1..]])) fails :damaged
    }
  }
}

fn made_up(phrase: Phrase, example_size: Size = 0) -> Source {
  :made_up(Records { subject: "a", example_size, scans: [Scan { phrases: [phrase] }, Scan {}] })
}

test "a saved box that the page couldn't work on is refused, though its checksum is right" {
  phrase = Phrase { x: 9, y: 9, face: :typed, text: "ř" }
  expect SavedBox { ..small_box(), source: made_up(phrase) }.is_sound()

  var box = small_box()
  match each(0..9) {
    0 => box.work = Work(3)
    1 => box.work.attach(1, :under(2))
    2 => box.work.place(1, :filed_with(-1))
    3 => box.source = :recognized([["a"], ["a".repeat(201)]])
    4 => box.source = made_up(phrase, example_size: 3)
    5 => box.source = made_up(Phrase { ..phrase, text: " " })
    6 => box.source = made_up(Phrase { ..phrase, blot: 0 })
    7 => box.source = made_up(Phrase { ..phrase, x: 601 })
    else => box.name = ""
  }

  expect read_file("a", write_saved(box)) fails :damaged
}

test "a batch goes after the last scan, and blank sheets at the join are kept" {
  var box = read_file("a.txt", "One\u{c}\u{c}")
  box.work.write_note(1, "Torn")
  box.add_scans(read_batch("b.txt", "\u{c}Two"))
  expect box.name == "a" and box.source == :recognized([["One"], [], [], ["Two"]])
  expect box.work.notes == ["", "Torn", "", ""] and read_file("c", write_saved(box)) == box
}

test "a saved box is no batch, whatever is in it and whatever it's called" {
  copied = SavedBox {
    ..small_box(),
    source: made_up(Phrase { x: 9, y: 9, face: :typed, text: "a" }),
  }

  file = write_saved(each(small_box(), copy copied))
  expect read_batch("a.txt", "\u{feff}{file}\n") fails :saved_box
  expect read_batch("a.txt", file.bytes[..file.size / 2]) fails :damaged
}

test "a batch may fill a box, and no more" {
  var box = read_file("a.txt", "a\u{c}".repeat(298))
  expect box.add_scans([["b"], [], ["c"]]) fails :overfills_box(301)
  box.add_scans([["b"], ["c"]])
  expect box.work.size() == 300 and box.is_sound()
}

table Gap   | text: Str {
  space     | " "
  spaces    | "   "
  tab       | "\t"
  no_break  | "\u{a0}"
  line      | "\n"
  windows   | "\r\n"
  form_feed | "\u{c}"
}

test "any text has each word on its own scan, and can be marked and handed on" (
  parts: List<(Text, Gap)>,
) {
  text =
    parts.map(((word, gap)) => "{word.first_chars(9).replace("\u{feff}", "")}{gap.text}").join("")
  var saved = read_file("a.txt", text) catch refusal {
    expect match refusal {
      :not_text => text.has(0)
      :no_writing => text.is_blank()
      :line_too_long(_) => text.lines().any(line => line.char_count() > 200)
      :too_many_lines(_, _) => text.replace("\r\n", "\n").replace("\r", "\n").count("\n") >= 100
      :too_many_scans(_) => text.count("\u{c}") >= 300
      :damaged => text.contains(opening) or text.contains(check_name)
      else => false
    }

    return
  }

  box = ScannedBox(saved.name, saved.source)
  for at, sheet in text.split('\u{c}').list() {
    shown = box.scans.get(at)?.phrases else []
    words = shown.flat_map(phrase => phrase.words()).map(word => word.text)
    expect words.filter(word => not word.is_blank())
      == unicode.words(sheet).filter(word => not word.is_blank()).map(word => Text(word))
  }

  for at, scan in box.scans {
    for mark in find_typed_marks(scan, []) { saved.work.add_mark(at, mark) }
  }

  expect read_file("b", write_saved(saved)) == saved
}

test "any text is added as the scans that it would be brought in as, or refused alike" (
  parts: List<(Text, Gap)>,
) {
  text = parts.map(((word, gap)) => "{word.first_chars(9)}{gap.text}").join("")
  alone = read_file("a.txt", text) catch refusal {
    _ = read_batch("a.txt", text) catch other {
      expect other == refusal
      return
    }

    panic("a file that can't be brought in was added")
  }

  var box = small_box()
  box.add_scans(read_batch("a.txt", text))
  expect ScannedBox("a", box.source).scans
    == ScannedBox("a", small_box().source).scans + ScannedBox("a", alone.source).scans
  expect read_file("b", write_saved(box)) == box
}
