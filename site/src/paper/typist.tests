test "a paragraph wraps at the margin and keeps every word" {
  words = "water ".repeat(20).trim()
  phrases = type_up("scan white\ntext {words}")[0].phrases
  expect phrases.map(phrase => (phrase.y, phrase.text.size)) == [(78, 53), (101, 53), (124, 11)]
  expect phrases.map(phrase => phrase.text).join(" ") == words
}

test "a blot is noted, and takes no room" {
  phrases = type_up("scan buff\nfoot | Page ~3")[0].phrases
  expect phrases == [Phrase { x: 498, y: 800, face: :typed, text: "Page 3", blot: 5 }]
}

test "a sheet that's scanned again has the same text, until someone writes on it" {
  scans = type_up("scan white\nline Pay 40\nagain 1\nagain 1\npencil 9 40 | No")
  expect scans.map(scan => scan.text()) == ["Pay 40", "Pay 40", "Pay 40\nNo"]
}

test "a stamp on one copy makes its text differ too" {
  scans = type_up("scan white\nline Pay 40\nagain 1\nstamp 300 600 | PAID | 19 MAY")
  expect scans.map(scan => scan.text()) == ["Pay 40", "Pay 40\nPAID 19 MAY"]
}
