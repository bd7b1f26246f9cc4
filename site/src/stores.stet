// Where the browser keeps the work on each box. There are three stores, and a box's id picks one.
import json { Json }
import storage
import ./boxes/boxes { BoxId }
import ./editing
import ./rules/work { Work }

data BuiltInWork { boxes: Map<Text, Work> = Map() }
BuiltInWork is Json

// This is the one area of a slot that outlasts a crash.
live built_in =
  storage.slot("work", BuiltInWork {}, area: :unsent, on.outside_change: editing.follow_other_tab())

// Where earlier versions kept it. A box's work is read from here until it's next changed.
live legacy = storage.slot("work", BuiltInWork {}, on.outside_change: editing.follow_other_tab())

// There may be more work on the shelf's boxes than a slot holds, so each has a record of its own.
live brought = storage.records<Work>("shelf-work", on.outside_change: editing.follow_other_tab())

// Only the work on the shelf's boxes takes time to come, and may not come at all.
pub live is_loading = @brought.is_loading
pub live is_unavailable = @brought.is_unavailable

pub fn work_on(box: BoxId) -> Work? {
  match box {
    :built_in(name) => @built_in.value.boxes.get(name.name) else @legacy.value.boxes.get(name.name)
    :brought(id) => @brought.all.get(id)
  }
}

pub fn save(box: BoxId, work: Work) {
  match box {
    :built_in(name) => @built_in.change(it => it.boxes[name.name] = work)
    :brought(id) => @brought.set(id, work)
  }
}

// This tab may not have heard of another's change yet.
pub fn read_again() {
  @built_in.read_again()
  @legacy.read_again()
}

// Fits the work on a box from the shelf to a larger number of scans.
pub fn grow(id: Str, size: Size) {
  if @brought.all.get(id) is some(it) and it.size() < size { @brought.set(id, it.grown_to(size)) }
}

pub fn forget(id: Str) { @brought.remove(id) }
