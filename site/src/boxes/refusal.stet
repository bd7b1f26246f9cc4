// Why a file isn't taken, and the limits on a box.

pub const max_scans = 300
pub const max_lines = 100
pub const max_characters = 200

pub type Refusal =
  | not_text
  | no_writing
  | too_many_scans(count: Size)
  | too_many_lines(scan: Size, count: Size)
  | line_too_long(scan: Size)
  | damaged
  | saved_box
  | overfills_box(total: Size)
  | unreadable
  | no_room
  | no_box

pub fn Refusal.reason(self) -> Text {
  match self {
    :not_text => "It isn't UTF-8 text."
    :no_writing => "It has no writing."
    :too_many_scans(count) =>
      "It has {count} scans, and scan {max_scans + 1} is past the limit of {max_scans}."
    :too_many_lines(scan, count) =>
      "Scan {scan + 1} has {count} lines, and the limit is {max_lines}."
    :line_too_long(scan) => "Scan {scan + 1} has a line of more than {max_characters} characters."
    :damaged => "It's a saved box that's damaged or cut short."
    :saved_box => "It's a saved box, and only recognized text can be added."
    :overfills_box(total) => "It would take the box to {total} scans, and the limit is {max_scans}."
    :unreadable => "The browser couldn't read it."
    :no_room => "The browser has no room for it."
    :no_box => "The box couldn't be opened. It may have been removed."
  }
}
