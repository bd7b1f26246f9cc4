import ../samples { scanned }

fn scans_in(text: Str) -> List<List<Text>> { read_recognized(scanned(text)) }

test "a scan with no writing is a blank sheet, unless it follows the last form feed" {
  expect scans_in("a") == [["a"]]
  expect scans_in("a␌ \n\t") == [["a"]]
  expect scans_in("␌a␌␌b") == [[], ["a"], [], ["b"]]
  expect scans_in("a␌␌") == [["a"], []]
}

test "a scan keeps its spacing, and the blank lines inside it" {
  expect scans_in("\n \n  a\tb  c\n\nd\n\n") == [["  a\tb  c", "", "d"]]
}

test "byte-order marks and the kind of line ending or space make no difference" {
  expect scans_in("\u{feff}a\u{a0}b\r\nc\rd\r\n␌\u{feff}e\r\n␌\r\n") == [["a b", "c", "d"], ["e"]]
}

test "a file has to be text, with some writing" {
  expect read_recognized([0x89, 'P', 'N', 'G']) fails :not_text
  expect read_recognized(['H', 0, 'i', 0]) fails :not_text
  expect scans_in(each("", "\u{feff}", "  ␌ \n␌\u{3000}␌")) fails :no_writing
}

test "a box may have 300 scans" {
  expect scans_in("a␌".repeat(300)).size == 300
  expect scans_in("a␌".repeat(300) + each("a", "␌")) fails :too_many_scans(301)
}

test "a scan may have 100 lines, apart from the blank ones at its top and foot" {
  expect scans_in("\n\n" + "a\n".repeat(100) + "\n\n")[0].size == 100
  expect scans_in("a␌a" + "\n".repeat(100) + "a") fails :too_many_lines(1, 101)
}

test "a line may have 200 characters, whatever their size in bytes" {
  sign = each("a", "ř", "r\u{30c}", "港", "🇨🇿")
  expect scans_in(sign.repeat(200) + "\r\n") == [[sign.repeat(200)]]
  expect scans_in("a␌␌" + sign.repeat(201)) fails :line_too_long(2)
}
