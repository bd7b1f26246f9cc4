// Which box, scan and screen are open, and the work on each box. Every change to the work goes
// through `change`, which saves it and makes it a step that can be undone.
import json { Json }
import storage
import extra/undo
import widgets/toasts
import ./boxes/box_file { SavedBox }
import ./boxes/boxes { BoxName }
import ./boxes/scanned_box { ScannedBox }
import ./rules/survey { survey_box }
import ./rules/work { Work }
import ./shelf

pub table Screen | label: Str {
  mark           | "Mark"
  divide         | "Divide"
  contents       | "Contents"
}

pub type BoxId = built_in(BoxName) | brought(Text)

// `box` is open unless `brought` has the id of one from the shelf.
data Position {
  box: BoxName = :flood,
  brought: Text? = none,
  scan: Size = 0,
  screen: Screen = :mark,
}

Position is Json

// The work on the built-in boxes.
data Saved { boxes: Map<Text, Work> = Map() }
Saved is Json

// A box from the shelf, and the work that it came with.
data Fetched { id: Text, box: Frozen<ScannedBox>, work: Work }

live position = storage.slot("position", Position {}, area: :tab, shows_notice: false)

// This is the one area of a slot that outlasts a crash.
live saved = storage.slot("work", Saved {}, area: :unsent, on.outside_change: follow_other_tab())

// Where earlier versions saved it. A box's work is read from here until it's next changed.
live saved_earlier = storage.slot("work", Saved {}, on.outside_change: follow_other_tab())

// There may be more work on the shelf's boxes than a slot holds, so each has a record of its own.
live shelf_work = storage.records<Work>("shelf-work", on.outside_change: follow_other_tab())

var fetched: Frozen<Fetched>? = none
var history = undo.History<Work>.new(max_steps: 200)

// The version that this tab saved last, which is where Undo's steps lead from.
var last_saved: Work? = none

// The field that's being typed in. Its changes make up one step, until the focus moves.
var typing_in: Text? = none

live built_in = @position.value.box

// After a reload, a box from the shelf takes a moment to come. So do the scans that another tab has
// added, and if its work on them comes first, a change here would erase that.
pub live is_opening = @position.value.brought is some(id)
  and (@fetched is none
    or (@lacks_scans and @shelf_work.all.get(id) is some(it) and it.size() > @scan_count))

live lacks_scans = @fetched is some(it) and shelf.has_more_scans(it.id, it.box.scans.size)

pub live box_id: BoxId = if @fetched is some(it) { :brought(it.id) } else { :built_in(@built_in) }
pub live box = if @fetched is some(it) { it.box } else { Frozen.of(@built_in.open()) }
pub live screen = @position.value.screen
pub live scan_count = @box.scans.size
pub live scan: Size = min(@position.value.scan, @scan_count - 1)
pub live work = saved_work()
pub live survey = survey_box(@box.texts, @work)
pub live is_untouched = @work == @box.starting_work()
pub live can_undo = @history.can_undo()
pub live can_redo = @history.can_redo()

// Work that was saved before scans were added grows as it's read, so adding them takes one write.
// Any other that doesn't fit the box can only have come from another version of the page.
fn saved_work() -> Work {
  found = match @box_id {
    :built_in(name) =>
      @saved.value.boxes.get(name.name) else @saved_earlier.value.boxes.get(name.name)
    :brought(id) => @shelf_work.all.get(id)
  }

  if found is some(it) and it.size() == @scan_count { return it }
  if found is some(it) and it.size() < @scan_count and @box.source is :recognized(_) {
    return it.grown_to(@scan_count)
  }

  if @fetched is some(it) { it.work } else { @box.starting_work() }
}

// Does nothing past either end of the box.
pub fn go_to(wanted: Int) {
  if 0 <= wanted < @scan_count { @position.set(Position { ..@position.value, scan: wanted }) }
}

pub fn show(wanted: Screen) {
  @position.set(Position { ..@position.value, screen: wanted })
}

task reopen {
  if @position.value.brought is some(id) { open_box(:brought(id)) }
}

// The box that's open stays so until the other has come.
pub action open_box(wanted: BoxId) {
  restart if running

  if wanted == @box_id { return }
  match wanted {
    :built_in(name) => turn_to(Position { box: name }, none)
    :brought(id) => await open_from_shelf(id, await shelf.fetch(id))
  }
}

fn open_from_shelf(id: Str, found: SavedBox?) {
  await until not @shelf_work.is_loading
  is_reopening = @position.value.brought == id
  if found is some(it) and not @shelf_work.is_unavailable {
    place = if is_reopening { @position.value } else { Position { brought: id } }
    turn_to(place, unpacked(id, it))
  } else {
    toasts.show(
      "That box couldn't be opened. It may have been removed.",
      kind: :error,
      duration: 0s,
    )
    if is_reopening { turn_to(Position {}, none) }
  }
}

fn unpacked(id: Str, stored: SavedBox) -> Frozen<Fetched> {
  Frozen.of(Fetched {
    id,
    box: Frozen.of(ScannedBox(stored.name, stored.source)),
    work: stored.work,
  })
}

// Opens a box at the first of the scans that have just been added to it.
pub fn open_added(id: Str, grown: SavedBox, first: Size) {
  // Work grows by one batch at a time, since the batch before may be a confirmed document.
  if @shelf_work.all.get(id) is some(it) and it.size() < first {
    @shelf_work.set(id, it.grown_to(first))
  }

  turn_to(Position { brought: id, scan: first }, unpacked(id, grown))
}

// Another tab has added them.
task follow_added_scans {
  run while @lacks_scans
  restart on @box_id, @scan_count

  if @box_id is :brought(id) { await open_from_shelf(id, await shelf.read_stored(id)) }
}

// Any tab may have removed it. Each that had it open forgets its work, since one may have saved
// some in the meantime.
task leave_removed_box {
  run while @fetched is some(it) and not shelf.has(it.id)

  forget_work(it.id)
  turn_to(Position {}, none)
}

pub fn forget_work(id: Str) { @shelf_work.remove(id) }

fn turn_to(place: Position, from_shelf: Frozen<Fetched>?) {
  @position.set(place)
  @fetched = from_shelf
  forget_history()
}

pub fn start_over() {
  fresh = @box.starting_work()
  change(it => it = fresh)
}

// This tab may not have heard of another's change yet.
pub fn newest_work() -> Work {
  @saved.read_again()
  @saved_earlier.read_again()
  @work
}

pub fn change(make_change: fn(edit Work), field: Text? = none) {
  var changed = newest_work()
  make_change(edit changed)
  if changed == @work { return }
  if field is none or field != @typing_in { @history.record(@work) }
  save(changed)
  @typing_in = field
}

pub fn end_typing() { @typing_in = none }

pub fn undo_change() {
  var changed = newest_work()
  if @history.undo(edit changed) { restore(changed) }
}

pub fn redo_change() {
  var changed = newest_work()
  if @history.redo(edit changed) { restore(changed) }
}

// Turns to a scan that the step affects, so that nothing is undone out of sight.
fn restore(version: Work) {
  affected = @work.differences(version)
  if not affected.has(@scan) and affected.first() is some(first) { go_to(first) }
  save(version)
  end_typing()
}

fn save(version: Work) {
  @last_saved = version
  match @box_id {
    :built_in(name) => @saved.change(it => it.boxes[name.name] = version)
    :brought(id) => @shelf_work.set(id, version)
  }
}

// Work on another box leaves this one's steps as they are.
fn follow_other_tab() {
  if @work != @last_saved { forget_history() }
}

// Undo would otherwise erase another tab's work, or put one box's work in another.
fn forget_history() {
  @history.clear()
  end_typing()
}
