// Brings a box in from a file.
import widgets/toasts
import ./boxes/box_file { read_file }
import ./boxes/refusal { Refusal }
import ./shelf
import ./state

pub action bring_in(file: File) {
  queue if running

  await take_in(file) catch refusal {
    message = "“{Files.name(file)}” wasn't brought in. {refusal.reason()}"
    toasts.show(message, kind: :error, duration: 0s)
  }
}

fn take_in(file: File) {
  bytes = await Files.read_bytes(file) else fail Refusal.unreadable
  var box = read_file(Files.name(file), bytes)
  id = await shelf.add(edit box)
  state.open_box(:brought(id))
}
