// Brings a box in from a file, adds scans to one, saves one to a file, and removes one.
import widgets/dialog
import widgets/toasts
import ./boxes/box_file { SavedBox, check_room, extension, read_batch, read_file, write_saved }
import ./boxes/refusal { Refusal }
import ./editing
import ./opening
import ./shelf
import ./state
import ./stores

pub action bring_in(file: File) {
  queue if running

  await take_in(file) catch refusal {
    message = "“{Files.name(file)}” wasn't brought in. {refusal.reason()}"
    toasts.show(message, kind: :error, duration: 0s)
  }
}

fn take_in(file: File) {
  bytes = await Files.read_bytes(file) else fail Refusal.unreadable
  var box = read_file(Files.name(file), bytes)
  id = await shelf.add(edit box)
  opening.open_box(:brought(id))
}

// A box that scans can be added to.
pub data Target { id: Text, name: Text, scan_count: Size }

pub live target: Target? = if state.box_id is :brought(id) and state.box.source is :recognized(_) {
  Target { id, name: state.box.name, scan_count: state.scan_count }
} else {
  none
}

pub action ask_to_add(box: Target, file: File) {
  queue if running

  batch = await batch_for(box, file) catch refusal { return refuse_batch(file, refusal) }
  if await dialog.confirm(
    "Add {batch.size.with_noun("scan", "scans")} from {Files.name(file)} to {box.name}?",
    detail: "Scans can't be taken out again, and Undo's earlier steps will be forgotten.",
    accept: "Add",
  ) {
    await shelf.in_turn(box.id, () => {
      await add_batch(box.id, batch) catch refusal { refuse_batch(file, refusal) }
    })
  }
}

fn batch_for(box: Target, file: File) -> List<List<Text>> {
  bytes = await Files.read_bytes(file) else fail Refusal.unreadable
  batch = read_batch(Files.name(file), bytes)
  check_room(box.scan_count, batch)
  batch
}

fn add_batch(id: Str, batch: [List<Text>]) {
  grown = await shelf.add_scans(id, batch)
  (first, end) = (grown.work.size() - batch.size, grown.work.size())
  opening.open_added(id, grown, first)
  toasts.show(if batch.size == 1 { "Added scan {end}" } else { "Added scans {first + 1}–{end}" })
}

fn refuse_batch(file: File, refusal: Refusal) {
  toasts.show("“{Files.name(file)}” wasn't added. {refusal.reason()}", kind: :error, duration: 0s)
}

pub fn save_to_file() {
  box = SavedBox { name: state.box.name, source: state.box.source, work: editing.newest_work() }
  Files.download(
    Files.from_bytes(box.name + extension, "application/octet-stream", write_saved(box))
  )
}

pub action ask_to_remove(id: Text, name: Text) {
  skip if running

  detail =
    "Its scans and your work on it will be deleted from this browser. Undo can't bring it back."
  if await dialog.confirm(
    "Remove {name}?",
    detail: detail,
    accept: "Remove",
    is_destructive: true,
  ) {
    await shelf.in_turn(id, () => {
      if await shelf.remove(id) {
        stores.forget(id)
      } else {
        toasts.show("The browser wouldn't remove {name}.", kind: :error, duration: 0s)
      }
    })
  }
}
