// The boxes that have been brought into this browser. Each is stored in one file, which is replaced
// whole when scans are added. So a box or a batch is either all there or not there at all.
import browser
import json { Json }
import page
import storage
import ./boxes/box_file { SavedBox, free_name, read_file, write_saved }
import ./boxes/boxes { BoxName }
import ./boxes/refusal { Refusal }

const folder = "box/"

// This is stored as the file's name, so that the boxes can be listed without reading them. The
// count is 0 for a box that an earlier version stored.
pub data Label { name: Text, title: Text, scan_count: Size = 0 }
Label is Json { is_saved = true }

pub data Listing { key id: Text, label: Label }

pub var boxes = List<Listing>()

live other_tabs = storage.watch(folder, on.outside_change: list_soon())

// A tab isn't told of another's change when the browser is full, so it also looks whenever she
// comes back to it.
task keep_listed {
  loop {
    list_soon()
    await Window.wait_for(["focus", "visibilitychange"])
  }
}

action list_soon() {
  queue if running

  await list()
}

// If the browser won't say what it has, the list stays as it was.
fn list() {
  files = await Storage.files(folder) else return
  @boxes = files
    .filter_map(((path, file)) => {
      some(Listing {
        id: path.trim_prefix(folder),
        label: try json.try_decode<Label>(Files.name(file)),
      })
    })
    .sorted_by(box => copy box.label.name)
}

// Stores the box under a new id, which is returned, and gives it a name that no other has.
pub fn add(edit box: SavedBox) -> Text {
  await list()
  taken = BoxName.all.map(it => Text(it.code)) + @boxes.map(it => it.label.name)
  box.name = free_name(box.name, taken)
  id = page.uuid()
  await store(id, box)
  id
}

// Tabs take turns to change a stored box, so that none loses another's scans or brings back a box
// that was removed. A page that's served by plain HTTP has no locks.
pub fn in_turn(id: Str, change: fn()) {
  if not navigator.supports("locks") { return await change() }
  _ = await navigator.locks.request("{folder}{id}", _ => await change())
}

// Adds to the box as it's stored now, since another tab may have added to it, and returns it.
pub fn add_scans(id: Str, batch: [List<Text>]) -> SavedBox {
  var box = await read_stored(id) else fail Refusal.no_box
  box.add_scans(batch)
  await store(id, box)
  box
}

fn store(id: Str, box: SavedBox) {
  label = Label {
    name: box.name,
    title: box.source.title_for(box.name),
    scan_count: box.work.size(),
  }

  file = Files.from_bytes(json.encode(label), "application/json", write_saved(box))
  if not await Storage.set_file("{folder}{id}", file) { fail Refusal.no_room }
  await list()
}

pub fn has(id: Str) -> Bool { @boxes.any(box => box.id == id) }

pub fn has_more_scans(id: Str, count: Size) -> Bool {
  @boxes.any(box => box.id == id and box.label.scan_count > count)
}

// The list is brought up to date first, so a box that's fetched is on it until it's removed.
pub fn fetch(id: Str) -> SavedBox? {
  await list()
  await read_stored(id)
}

pub fn read_stored(id: Str) -> SavedBox? {
  :found(file) = await Storage.get_file("{folder}{id}") else return none
  read_file(Files.name(file), try await Files.read_bytes(file)) catch _ { none }
}

// Returns false if the browser refused.
pub fn remove(id: Str) -> Bool {
  is_removed = await Storage.set_file("{folder}{id}", none)
  await list()
  is_removed
}

test "a label that an earlier version stored is still read" {
  expect json.try_decode<Label>(`{"name":"a","title":"b"}`) == Label { name: "a", title: "b" }
}
