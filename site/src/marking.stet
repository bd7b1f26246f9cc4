// The tool in the clerk's hand, and what she does with it to the open scan.
import widgets/toasts
import ./boxes/boxes { BoxId }
import ./editing
import ./paper/typed_marks { add_typed_marks }
import ./rules/marks { Area, Kind, Mark }
import ./state

pub type Tool = guess | mark(Kind) | pan

pub var tool = Tool.guess

// A mark is remembered by its scan and its area, since its index changes as others come and go.
var chosen: (BoxId, Size, Area)? = none

pub live sheet = state.box.scans[state.scan]
pub live marks = state.work.marks[state.scan]
pub live selected = @marks.find_where(mark => @chosen == (state.box_id, state.scan, mark.area))
pub live wanted_kind: Kind? = if @tool is :mark(kind) { kind } else { none }

// The search goes round to the start of the box, and passes over what's been set aside.
pub live next_unmarked = @unmarked.first_where(scan => scan > state.scan)
  else @unmarked.first_where(scan => scan < state.scan)

pub live unmarked = List.filled_by(state.scan_count, scan => Size(scan)).filter(scan => {
  state.work.marks[scan].is_empty() and not state.survey.division.unplaced.has(scan)
})

pub fn pick_up(wanted: Tool) { @tool = wanted }

pub fn select(mark: Mark) { @chosen = (state.box_id, state.scan, mark.area) }

pub fn deselect() { @chosen = none }

// What's marked already is selected, and takes the kind of the tool if that has one.
pub fn add(found: Mark?) {
  boxed = found else return toasts.show("There's no writing or seal inside that box.")
  mark = @marks.first_where(made => made.area == boxed.area) else boxed
  (scan, kind) = (state.scan, @wanted_kind else mark.kind)
  editing.change(work => work.add_mark(scan, Mark { ..mark, kind }))
  select(mark)
}

pub fn change_kind(index: Size, kind: Kind) {
  (scan, mark) = (state.scan, Mark { ..@marks[index], kind })
  editing.change(work => work.replace_mark(scan, index, mark))
}

pub fn correct(index: Size, text: Str) {
  (scan, mark) = (state.scan, Mark { ..@marks[index], text })
  editing.change(work => work.replace_mark(scan, index, mark), field: "mark {scan} {index}")
}

pub fn remove(index: Size) {
  scan = state.scan
  editing.change(work => work.remove_mark(scan, index))
}

// Marks what's cleanly typed on the scans from `start` up to `end`, as one step.
pub fn find_typed(start: Size, end: Size) {
  sheets = state.box.scans
  var count = 0
  editing.change(work => {
    for scan in start..end { count += add_typed_marks(edit work, scan, sheets[scan]) }
  })

  found = if count == 0 { "Found nothing more" } else { "Found {count.with_noun("mark", "marks")}" }
  announce("{found}. Handwriting, blots and seals need your eyes.")
}

// Only a toast that has a button goes when its action is stopped, which makes way for the next.
action announce(text: Text) {
  restart if running

  _ = await toasts.show_with_button(text, "OK", duration: 5s)
}
