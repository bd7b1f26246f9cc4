// The keyboard's shortcuts. One list serves both the keys and the help sheet.
import widgets/shortcuts { Command }
import ./deciding
import ./editing
import ./marking { Tool }
import ./rules/decisions { Ruling, is_in_run }
import ./state

pub type Action =
  | turn(Int)
  | next_unmarked
  | pick_up(Tool)
  | find_typed
  | remove_mark
  | rule(Ruling)
  | confirm
  | set_aside
  | undo
  | redo
  | help

const marking_commands: List<Command<Action>> = [
  Command { id: :turn(-1), label: "Previous scan", keys: "left" },
  Command { id: :turn(1), label: "Next scan", keys: "right" },
  Command { id: :next_unmarked, label: "Next unmarked scan", keys: "n" },
  Command { id: :pick_up(:guess), label: "Guess each mark's kind", keys: "a" },
  Command { id: :pick_up(:mark(:heading)), label: "Mark headings", keys: "h" },
  Command { id: :pick_up(:mark(:reference)), label: "Mark references", keys: "r" },
  Command { id: :pick_up(:mark(:date)), label: "Mark dates", keys: "d" },
  Command { id: :pick_up(:mark(:counter)), label: "Mark counters", keys: "c" },
  Command { id: :pick_up(:mark(:seal)), label: "Mark seals", keys: "s" },
  Command { id: :pick_up(:mark(:mention)), label: "Mark attachments", keys: "t" },
  Command { id: :find_typed, label: "Find typed marks", keys: "f" },
  Command { id: :remove_mark, label: "Remove the selected mark", keys: "delete" },
  Command { id: :rule(:cut), label: "A document begins here", keys: "b" },
  Command { id: :rule(:joined), label: "This scan continues one", keys: "j" },
  Command { id: :confirm, label: "Confirm this document", keys: "k" },
  Command { id: :set_aside, label: "Set this scan aside", keys: "u" },
]

const general_commands: List<Command<Action>> = [
  Command { id: :undo, label: "Undo", keys: "mod+z" },
  Command { id: :redo, label: "Redo", keys: "mod+shift+z" },
  Command { id: :help, label: "Help", keys: "?" },
]

pub const all = marking_commands + general_commands

pub var shows_help = false
var listener = shortcuts.Listener()

pub fn close_help() { @shows_help = false }

pub fn press(event: KeyEvent) {
  available = if state.screen is :mark { all[..] } else { general_commands[..] }
  if @listener.press(event, available) is some(action) { run(action) }
}

pub fn run(chosen: Action) {
  scan = state.scan
  match chosen {
    :turn(step) => state.go_to(scan + step)
    :next_unmarked => if marking.next_unmarked is some(next) { state.go_to(next) }
    :pick_up(tool) => marking.pick_up(tool)
    :find_typed => marking.find_typed(scan, scan + 1)
    :remove_mark => if marking.selected is some(index) { marking.remove(index) }
    :rule(ruling) => if is_in_run(state.work.decisions, scan) { deciding.rule(scan, ruling) }
    :confirm => if state.survey.entry_of(scan)?.document is some(it) { deciding.confirm(it) }
    :set_aside => deciding.place(scan, :unplaced)
    :undo => editing.undo_change()
    :redo => editing.redo_change()
    :help => @shows_help = true
  }
}
