// Which box and scan are open.
import json { Json }
import storage
import ./boxes/boxes { BoxName }

data Position { box: BoxName = :flood, scan: Size = 0 }
Position is Json

live position = storage.slot("position", Position {}, area: :tab, shows_notice: false)

pub live box = @position.value.box
pub live scan_count = @box.scans().size
pub live scan: Size = min(@position.value.scan, @scan_count - 1)

// Does nothing past either end of the box.
pub fn go_to(wanted: Int) {
  if 0 <= wanted < @scan_count { @position.set(Position { box: @box, scan: wanted }) }
}
