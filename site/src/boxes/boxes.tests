import crc
import json
import ../paper/boxing { mark_phrase, mark_seal }
import ../paper/typed_marks { find_typed_marks }
import ../rules/marks { Kind }
import ../samples { harbour }
import ./recognized { read_recognized }

expect BoxName.all.map(box => box.scans().size) == [24, 15]

test "all writing is ASCII, stays on the paper and is clear of other writing" {
  for scan in BoxName.all.flat_map(box => box.scans()) {
    expect scan.text().bytes.all(byte => byte < 128)
    areas = scan.phrases.map(phrase => phrase.area())
    for index, area in areas {
      expect area.left > 30 and area.right < 580 and area.top > 20 and area.bottom < 830
      expect not areas[..index].any(other => other.overlaps(area))
    }
  }
}

test "marking one line or seal, as any kind, hides no typed line of another kind" {
  for scan in BoxName.all.flat_map(box => box.scans()) {
    typed = find_typed_marks(scan, [])
    for kind in Kind.all {
      lines = scan.phrases.map(phrase => mark_phrase(phrase, kind))
      for hers in lines + scan.seals.map(seal => mark_seal(seal, kind)) {
        found = find_typed_marks(scan, [hers])
        for mark in typed {
          is_replaced = mark.area == hers.area or (mark.kind == kind and kind is not :mention)
          expect found.has(mark) == not is_replaced
        }
      }
    }
  }
}

// How many marks each scan gets, and a checksum of their kinds, areas and texts.
fn found_in(box: ScannedBox) -> (List<Int>, Int) {
  marks = box.scans.map(scan => find_typed_marks(scan, []))
  (marks.map(found => Int(found.size)), Int(crc.crc32(0, json.encode(marks))))
}

test "the built-in boxes and harbour.txt get the marks that they always have" {
  expect found_in(BoxName.flood.open())
    == ([4, 4, 3, 3, 4, 2, 2, 1, 2, 0, 5, 3, 2, 2, 2, 4, 2, 2, 2, 3, 0, 0, 4, 0], 986523850)
  expect found_in(BoxName.pipeline.open())
    == ([2, 6, 4, 3, 1, 3, 4, 2, 4, 2, 4, 4, 3, 1, 2], 1266219808)
  expect found_in(ScannedBox("harbour", :recognized(read_recognized(harbour))))
    == ([5, 3, 2, 2, 0, 3], 1387303315)
}
