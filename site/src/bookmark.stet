// Where this tab is, kept so that a reload comes back there.
import json { Json }
import storage
import ./boxes/boxes { BoxId, BoxName }

pub table Screen | label: Str {
  mark           | "Mark"
  divide         | "Divide"
  contents       | "Contents"
}

// `box` and `brought` are a BoxId, in the form that it has always been saved in.
data Position {
  box: BoxName = :flood,
  brought: Text? = none,
  scan: Size = 0,
  screen: Screen = :mark,
}

Position is Json

live position = storage.slot("position", Position {}, area: :tab, shows_notice: false)

pub live box_id: BoxId = match @position.value.brought {
  some(id) => :brought(id)
  none => :built_in(@position.value.box)
}

pub live scan = @position.value.scan
pub live screen = @position.value.screen

// Moves to another box, on the screen for marking.
pub fn set_box(wanted: BoxId, first: Size = 0) {
  @position.set(match wanted {
    :built_in(name) => Position { box: name, scan: first }
    :brought(id) => Position { brought: id, scan: first }
  })
}

pub fn set_scan(wanted: Size) { @position.set(Position { ..@position.value, scan: wanted }) }

pub fn set_screen(wanted: Screen) {
  @position.set(Position { ..@position.value, screen: wanted })
}
