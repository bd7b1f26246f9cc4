// What the views draw: the open box, scan and screen, the work on that box, and its survey. All of
// it is worked out from opening.stet, bookmark.stet and stores.stet.
import ./bookmark { Screen }
import ./opening
import ./rules/survey { survey_box }
import ./rules/work { Work }
import ./stores

pub live box_id = opening.current.id
pub live box = opening.current.box
pub live screen = bookmark.screen
pub live scan_count = @box.scans.size
pub live scan: Size = min(bookmark.scan, @scan_count - 1)
pub live work = fitted(stores.work_on(@box_id))
pub live survey = survey_box(@box.texts, @work)
pub live is_untouched = @work == @box.starting_work()

// Work that was saved before scans were added grows as it's read, so adding them takes one write.
// Any other that doesn't fit the box can only have come from another version of the page.
fn fitted(take stored: Work?) -> Work {
  match take stored {
    some(it) if it.size() == @scan_count => it
    some(it) if it.size() < @scan_count and @box.source is :recognized(_) =>
      it.grown_to(@scan_count)
    else => opening.current.first_work
  }
}

// Does nothing past either end of the box.
pub fn go_to(wanted: Int) {
  if 0 <= wanted < @scan_count { bookmark.set_scan(wanted) }
}

pub fn show(wanted: Screen) { bookmark.set_screen(wanted) }
