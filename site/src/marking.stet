// The tool in the clerk's hand, and what she does with it to the open scan.
import widgets/toasts
import ./rules/marks { Area, Kind, Mark }
import ./state

pub type Tool = guess | mark(Kind) | pan

pub var tool = Tool.guess

// A mark is remembered by its scan and its area, since its index changes as others come and go.
var chosen: (Size, Area)? = none

pub live sheet = state.box.scans()[state.scan]
pub live marks = state.work.marks[state.scan]
pub live selected = @marks.find_where(mark => @chosen == (state.scan, mark.area))
pub live wanted_kind: Kind? = if @tool is :mark(kind) { kind } else { none }

pub fn pick_up(wanted: Tool) { @tool = wanted }

pub fn select(mark: Mark) { @chosen = (state.scan, mark.area) }

pub fn deselect() { @chosen = none }

pub fn add(found: Mark?) {
  mark = found else return toasts.show("There's no writing or seal inside that box.")
  scan = state.scan
  state.change(work => work.add_mark(scan, mark))
  select(mark)
}
