// A scan or an absent sheet, as it's shown in a folder or on the pile.
import ../rules/absences { Absence }
import ../rules/decisions { is_in_run }
import ../rules/repeats { original_of }
import ../state
import ./canvas { Frame }
import ./picture { Picture }

pub view Thumbnail(scan: Size) {
  live original = original_of(state.survey.facts, scan)
  live is_filed =
    not is_in_run(state.work.decisions, scan) and state.survey.entry_of(scan) is not none

  <button
    id="thumbnail-{scan}"
    class="plain thumbnail"
    class.duplicate={@original is not none}
    aria-label="Open scan {scan + 1}"
    aria-current={scan == state.scan}
    on.click={
      state.go_to(scan)
      state.show(:mark)
    }
  >
    <Picture sheet={state.box.scans[scan]} index={scan} is_thumbnail aria-hidden="true">
      for index, mark in state.work.marks[scan] key index {
        <Frame area={mark.area} class="highlight kind-{mark.kind.name}"/>
      }
    </Picture>
    <span class="caption">"{scan + 1}"</span>
    if @original is some(other) {
      <span class="flag">"same as {other + 1}"</span>
    } else if @is_filed {
      <span class="flag filed">"filed here"</span>
    }
  </button>
}

pub view AbsentSheet(absence: Absence) {
  <div class="absent">
    if absence.from == absence.to {
      "Sheet " <b>"{absence.from}"</b>
    } else {
      if absence.is_certain() { "Sheets " } else { "{absence.count} of " }
      <b>"{absence.from}–{absence.to}"</b>
    }
    " absent"
  </div>
}
