// Which box is open. One from the shelf has to be fetched, and fetched again when another tab adds
// scans to it.
import widgets/toasts
import ./bookmark
import ./boxes/box_file { SavedBox }
import ./boxes/boxes { BoxId, BoxName }
import ./boxes/scanned_box { ScannedBox }
import ./editing
import ./rules/work { Work }
import ./shelf
import ./stores

// `first_work` is what the box came with, which stands until some is stored.
pub data OpenBox { id: BoxId, box: Frozen<ScannedBox>, first_work: Work }

const home_box = BoxName.flood

// This alone says which box is open. The bookmark follows it.
pub var current = built_in(if bookmark.box_id is :built_in(name) { name } else { home_box })

// After a reload, a box from the shelf takes a moment to come, and Box 14 stands in unseen.
var awaits_box = bookmark.box_id is :brought(_)

live scan_count = @current.box.scans.size

// Another tab has added scans, and they haven't been fetched yet.
live lacks_scans = @current.id is :brought(id) and shelf.has_more_scans(id, @scan_count)

// That tab's work on them has come first, and a change here would erase it.
live awaits_scans =
  @lacks_scans and stores.work_on(@current.id) is some(it) and it.size() > @scan_count

// Nothing may be shown or changed while this is true.
pub live is_waiting = @awaits_box or @awaits_scans

// The box that's open stays so until the other has come.
pub action open_box(wanted: BoxId) {
  restart if running

  if wanted == @current.id { return }
  match wanted {
    :built_in(name) => turn_to(built_in(name))
    :brought(id) => await open_from_shelf(id, await shelf.fetch(id))
  }
}

// Opens a box at the first of the scans that have just been added to it.
pub fn open_added(id: Str, grown: SavedBox, first: Size) {
  // Work grows by one batch at a time, since the batch before may be a confirmed document.
  stores.grow(id, first)
  turn_to(brought(id, grown), scan: first)
}

task resume_after_reload {
  if bookmark.box_id is :brought(id) { open_box(:brought(id)) }
}

task follow_added_scans {
  run while @lacks_scans
  restart on @current.id, @scan_count

  if @current.id is :brought(id) { await open_from_shelf(id, await shelf.read_stored(id)) }
}

// Any tab may have removed it. Each that had it open forgets its work, since one may have saved
// some in the meantime.
task leave_removed_box {
  run while @current.id is :brought(id) and not shelf.has(id)

  stores.forget(id)
  turn_to(built_in(home_box))
}

// If the bookmark is in this box already, she keeps her scan and her screen.
fn open_from_shelf(id: Str, found: SavedBox?) {
  await until not stores.is_loading
  is_bookmarked = bookmark.box_id == :brought(id)
  if found is some(it) and not stores.is_unavailable {
    if is_bookmarked { set_current(brought(id, it)) } else { turn_to(brought(id, it)) }
  } else {
    toasts.show(
      "That box couldn't be opened. It may have been removed.",
      kind: :error,
      duration: 0s,
    )
    if is_bookmarked { turn_to(built_in(home_box)) }
  }
}

fn turn_to(opened: Frozen<OpenBox>, scan: Size = 0) {
  bookmark.set_box(opened.id, first: scan)
  set_current(opened)
}

fn set_current(opened: Frozen<OpenBox>) {
  @current = opened
  @awaits_box = false
  editing.forget_history()
}

fn built_in(name: BoxName) -> Frozen<OpenBox> {
  box = Frozen.of(name.open())
  Frozen.of(OpenBox { id: :built_in(name), box, first_work: box.starting_work() })
}

fn brought(id: Str, stored: SavedBox) -> Frozen<OpenBox> {
  box = Frozen.of(ScannedBox(stored.name, stored.source))
  Frozen.of(OpenBox { id: :brought(id), box, first_work: stored.work })
}
