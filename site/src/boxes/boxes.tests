import ../paper/boxing { mark_phrase, mark_seal }
import ../paper/typed_marks { find_typed_marks }
import ../rules/marks { Kind }

expect BoxName.all.map(box => box.scans().size) == [24, 15]

test "all writing is ASCII, stays on the paper and is clear of other writing" {
  for scan in BoxName.all.flat_map(box => box.scans()) {
    expect scan.text().bytes.all(byte => byte < 128)
    areas = scan.phrases.map(phrase => phrase.area())
    for index, area in areas {
      expect area.left > 30 and area.right < 580 and area.top > 20 and area.bottom < 830
      expect not areas[..index].any(other => other.overlaps(area))
    }
  }
}

test "marking one line or seal, as any kind, hides no typed line of another kind" {
  for scan in BoxName.all.flat_map(box => box.scans()) {
    typed = find_typed_marks(scan, [])
    for kind in Kind.all {
      lines = scan.phrases.map(phrase => mark_phrase(phrase, kind))
      for hers in lines + scan.seals.map(seal => mark_seal(seal, kind)) {
        found = find_typed_marks(scan, [hers])
        for mark in typed {
          is_replaced = mark.area == hers.area or (mark.kind == kind and kind is not :mention)
          expect found.has(mark) == not is_replaced
        }
      }
    }
  }
}
