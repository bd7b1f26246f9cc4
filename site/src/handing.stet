// Brings a box in from a file, saves one to a file, and removes one.
import widgets/dialog
import widgets/toasts
import ./boxes/box_file { SavedBox, extension, read_file, write_saved }
import ./boxes/refusal { Refusal }
import ./shelf
import ./state

pub action bring_in(file: File) {
  queue if running

  await take_in(file) catch refusal {
    message = "“{Files.name(file)}” wasn't brought in. {refusal.reason()}"
    toasts.show(message, kind: :error, duration: 0s)
  }
}

fn take_in(file: File) {
  bytes = await Files.read_bytes(file) else fail Refusal.unreadable
  var box = read_file(Files.name(file), bytes)
  id = await shelf.add(edit box)
  state.open_box(:brought(id))
}

pub fn save_to_file() {
  box = SavedBox { name: state.box.name, source: state.box.source, work: state.newest_work() }
  Files.download(
    Files.from_bytes(box.name + extension, "application/octet-stream", write_saved(box))
  )
}

pub action ask_to_remove(id: Text, name: Text) {
  skip if running

  detail =
    "Its scans and your work on it will be deleted from this browser. Undo can't bring it back."
  if await dialog.confirm(
    "Remove {name}?",
    detail: detail,
    accept: "Remove",
    is_destructive: true,
  ) {
    if await shelf.remove(id) {
      state.forget_work(id)
    } else {
      toasts.show("The browser wouldn't remove {name}.", kind: :error, duration: 0s)
    }
  }
}
