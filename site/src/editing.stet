// Every change to the work goes through `change`, which saves it and makes it a step of Undo.
import extra/undo
import ./rules/work { Work }
import ./state
import ./stores

var history = undo.History<Work>.new(max_steps: 200)

// The version that Undo's steps lead back from, which is the last that this tab saved.
var undo_from: Work? = none

// The field that's being typed in. Its changes make up one step, until the focus moves.
var typing_in: Text? = none

pub live can_undo = @history.can_undo()
pub live can_redo = @history.can_redo()

pub fn newest_work() -> Work {
  stores.read_again()
  state.work
}

pub fn change(make_change: fn(edit Work), field: Text? = none) {
  var changed = newest_work()
  make_change(edit changed)
  if changed == state.work { return }
  if field is none or field != @typing_in { @history.record(state.work) }
  save(changed)
  @typing_in = field
}

pub fn start_over() {
  fresh = state.box.starting_work()
  change(it => it = fresh)
}

pub fn end_typing() { @typing_in = none }

pub fn undo_change() {
  var changed = newest_work()
  if @history.undo(edit changed) { restore(changed) }
}

pub fn redo_change() {
  var changed = newest_work()
  if @history.redo(edit changed) { restore(changed) }
}

// Turns to a scan that the step affects, so that nothing is undone out of sight.
fn restore(version: Work) {
  affected = state.work.differences(version)
  if not affected.has(state.scan) and affected.first() is some(first) { state.go_to(first) }
  save(version)
  end_typing()
}

fn save(version: Work) {
  @undo_from = version
  stores.save(state.box_id, version)
}

// Work on another box leaves this one's steps as they are.
pub fn follow_other_tab() {
  if state.work != @undo_from { forget_history() }
}

// Undo would otherwise erase another tab's work, or put one box's work in another.
pub fn forget_history() {
  @history.clear()
  end_typing()
}
