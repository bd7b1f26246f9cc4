// Which box, scan and screen are open, and the work on each box. Every change to the work goes
// through `change`, which saves it and makes it a step that can be undone.
import json { Json }
import storage
import extra/undo
import ./boxes/boxes { BoxName }
import ./rules/survey { survey_box }
import ./rules/work { Work }

pub table Screen | label: Str {
  mark           | "Mark"
  divide         | "Divide"
  contents       | "Contents"
}

data Position { box: BoxName = :flood, scan: Size = 0, screen: Screen = :mark }
Position is Json

data Saved { boxes: Map<Text, Work> = Map() }
Saved is Json

live position = storage.slot("position", Position {}, area: :tab, shows_notice: false)
live saved = storage.slot("work", Saved {}, on.outside_change: forget_history())
var history = undo.History<Work>.new(max_steps: 200)

// The field that's being typed in. Its changes make up one step, until the focus moves.
var typing_in: Text? = none

pub live box_id = @position.value.box
pub live box = Frozen.of(@box_id.open())
pub live screen = @position.value.screen
pub live scan_count = @box.scans.size
pub live scan: Size = min(@position.value.scan, @scan_count - 1)
pub live work = saved_work()
pub live survey = survey_box(@box.texts, @work)
pub live is_untouched = @work == @box.starting_work()
pub live can_undo = @history.can_undo()
pub live can_redo = @history.can_redo()

// Work that doesn't fit the box can only have come from another version of the page.
fn saved_work() -> Work {
  if @saved.value.boxes.get(@box_id.name) is some(found) and found.size() == @scan_count {
    return found
  }

  @box.starting_work()
}

// Does nothing past either end of the box.
pub fn go_to(wanted: Int) {
  if 0 <= wanted < @scan_count { @position.set(Position { ..@position.value, scan: wanted }) }
}

pub fn show(wanted: Screen) {
  @position.set(Position { ..@position.value, screen: wanted })
}

pub fn open_box(wanted: BoxName) {
  if wanted == @box_id { return }
  @position.set(Position { box: wanted })
  forget_history()
}

pub fn start_over() {
  fresh = @box.starting_work()
  change(it => it = fresh)
}

pub fn change(make_change: fn(edit Work), field: Text? = none) {
  @saved.read_again()
  var changed = copy @work
  make_change(edit changed)
  if changed == @work { return }
  if field is none or field != @typing_in { @history.record(@work) }
  save(changed)
  @typing_in = field
}

pub fn end_typing() { @typing_in = none }

pub fn undo_change() {
  @saved.read_again()
  var changed = copy @work
  if @history.undo(edit changed) { restore(changed) }
}

pub fn redo_change() {
  @saved.read_again()
  var changed = copy @work
  if @history.redo(edit changed) { restore(changed) }
}

// Turns to a scan that the step affects, so that nothing is undone out of sight.
fn restore(version: Work) {
  affected = @work.differences(version)
  if not affected.has(@scan) and affected.first() is some(first) { go_to(first) }
  save(version)
  end_typing()
}

fn save(version: Work) {
  name = @box_id.name
  @saved.change(it => it.boxes[name] = version)
}

// Undo would otherwise erase another tab's work, or put one box's work in another.
fn forget_history() {
  @history.clear()
  end_typing()
}
