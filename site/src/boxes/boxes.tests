expect BoxName.all.map(box => box.scans().size) == [24, 15]

test "all writing is ASCII, stays on the paper and is clear of other writing" {
  for scan in BoxName.all.flat_map(box => box.scans()) {
    expect scan.text().bytes.all(byte => byte < 128)
    areas = scan.phrases.map(phrase => phrase.area())
    for index, area in areas {
      expect area.left > 30 and area.right < 580 and area.top > 20 and area.bottom < 830
      expect not areas[..index].any(other => other.overlaps(area))
    }
  }
}
