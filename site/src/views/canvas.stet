// The open scan with its marks, on which the clerk drags a box or clicks a line.
import ../marking
import ../paper/boxing { mark_at, mark_in }
import ../paper/scan { area_within_paper, full_scale, paper_height, paper_width, scaled }
import ../rules/marks { Area, Mark, is_used }
import ../state
import ./picture { Picture }

// A press that moves less than this, in the paper's units, is a click. It's less on a sheet that's
// been shrunk, so that a short word can be boxed, but a hand isn't any steadier there.
live least_drag = max(scaled(7, marking.sheet.scale()), 3)

// Frames and tags shrink with the writing, or they would hide it.
live shrinkage = F64(marking.sheet.scale()) / F64(full_scale)

data Point { x: Int, y: Int }
data Drag { pointer: Int, from: Point, to: Point }

fn point_of(event: PointerEvent) -> Point {
  Point {
    x: (event.x * F64(paper_width) / event.width).to_int_clamped(0, paper_width),
    y: (event.y * F64(paper_height) / event.height).to_int_clamped(0, paper_height),
  }
}

fn Drag.is_click(self) -> Bool {
  max((@to.x - @from.x).abs(), (@to.y - @from.y).abs()) < canvas.least_drag
}

// A stroke along a line has no height, so it's given enough to take the words that it crosses.
fn Drag.area(self) -> Area {
  (top, bottom) = (min(@from.y, @to.y), max(@from.y, @to.y))
  spare = max(scaled(16, marking.sheet.scale()) - (bottom - top), 0) / 2
  area_within_paper(min(@from.x, @to.x), top - spare, max(@from.x, @to.x), bottom + spare)
}

// The desk draws this afresh for each scan, which ends any drag.
pub view Canvas() {
  var drag: Drag? = none
  var hovered: Point? = none

  live preview = if @drag is some(it) and not it.is_click() {
    mark_in(marking.sheet, it.area(), marking.wanted_kind)
  } else {
    if @hovered is some(point) { mark_under(point) } else { none }
  }

  fn press(event: PointerEvent) {
    if marking.tool is :pan or event.button != 0 { return }

    // The frame round the scan would take this press for the start of a pan.
    event.stop_propagation()
    point = point_of(event)
    @drag = if @drag is none { Drag { pointer: event.id, from: point, to: point } } else { none }
  }

  fn follow(event: PointerEvent) {
    @hovered = if event.touch or marking.tool is :pan { none } else { point_of(event) }
    if edit @drag is some(it) and it.pointer == event.id { it.to = point_of(event) }
  }

  fn release(event: PointerEvent) {
    follow(event)
    finished = replace(edit @drag, none) else return
    if finished.is_click() {
      click(finished.from)
    } else {
      marking.add(mark_in(marking.sheet, finished.area(), marking.wanted_kind))
    }
  }

  task cancel_at_escape {
    run while @drag is not none

    await Window.wait_for_key("Escape")
    @drag = none
  }

  <Picture
    sheet={marking.sheet}
    index={state.scan}
    id="scan"
    role="img"
    aria-label="Scan {state.scan + 1}"
    class="canvas"
    style.--shrinkage={@shrinkage}
    class.drawing={marking.tool is not :pan}
    on.pointerdown={press(event)}
    on.pointermove={follow(event)}
    on.pointerup={release(event)}
    on.pointercancel={@drag = none}
    on.pointerleave={@hovered = none}
  >
    for index, mark in marking.marks key index {
      <Outline
        mark={mark}
        class.selected={marking.selected == index}
        class.unused={not is_used(marking.marks, index)}
      />
    }
    if @preview is some(mark) and not marking.marks.any(other => other.area == mark.area) {
      <Outline mark={mark} class="preview"/>
    }
    if @drag is some(it) and not it.is_click() { <Frame area={it.area()} class="band"/> }
  </Picture>
}

fn mark_under(point: Point) -> Mark? {
  spot = area_within_paper(point.x - 1, point.y - 1, point.x + 1, point.y + 1)
  found = mark_at(marking.sheet, point.x, point.y, marking.wanted_kind)
  made = marking.marks.filter(mark => mark.area.overlaps(spot))

  // A line that runs through a marked seal can still be clicked.
  made.first_where(mark => not marking.sheet.has_seal_at(mark.area) or mark.area == found?.area)
    else found
}

fn click(point: Point) {
  mark = mark_under(point) else return marking.deselect()
  marking.add(mark)
}

// Mentions come one under another, and so do recognized lines, so a tag above one would hide the
// line before.
fn has_tag_beside(mark: Mark) -> Bool {
  area = mark.area
  end = area.right + scaled(90, marking.sheet.scale())
  if not marking.sheet.is_recognized() { return mark.kind is :mention and end < paper_width }
  end < paper_width
    and not marking.sheet.phrases.any(
      it => area.top < it.y <= area.bottom and area.right <= it.x < end
    )
}

view Outline(mark: Mark, ...g) {
  live is_beside = has_tag_beside(mark)
  live corner = if @is_beside {
    "{mark.area.right + 3} {F64(mark.area.top) + 16.0 * @shrinkage}"
  } else {
    "{mark.area.left} {mark.area.top}"
  }

  <g class="outline kind-{mark.kind.name}" ...>
    <Frame area={mark.area} class="frame"/>
    <g transform="translate({@corner}) scale({@shrinkage})" class="tag">
      <rect x="-1" y="-11" width={mark.kind.label.size * 7 + 8} height="11" rx="2"/>
      <text x="3" y="-2" textLength={mark.kind.label.size * 7}>
        {mark.kind.label.upper_ascii()}
      </text>
    </g>
  </g>
}

pub view Frame(area: Area, ...rect) {
  <rect x={area.left} y={area.top} width={area.width()} height={area.height()} rx="2" .../>
}
