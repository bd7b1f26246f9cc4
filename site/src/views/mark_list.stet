// The open scan's marks, where what was read can be corrected.
import icons { Icon }
import widgets/menus
import ../marking
import ../paper/boxing { mark_phrase, mark_seal }
import ../rules/counters { read_counter }
import ../rules/dates { read_date }
import ../rules/marks { Kind, Mark, is_used }
import ../rules/references { read_reference }
import ../rules/wording { date_text }
import ../rules/words { illegible }
import ../state

pub view MarkList() {
  <section class="panel" aria-label="Marks">
    <h2>
      "Marks on scan {state.scan + 1}"
      // This is up here so that selecting a row doesn't shift the rows under the pointer.
      if marking.selected is some(index) and meaning(marking.marks[index]) is some(text) {
        <small id="meaning">"Read as {text}"</small>
      }
    </h2>
    if marking.marks.is_empty() { <p class="muted">{invitation()}</p> }
    <ul class="marks" tabindex="-1">
      for index, mark in marking.marks key (state.scan, index) {
        <MarkRow index={index} mark={mark}/>
      }
    </ul>
    if not marking.sheet.text().is_empty() {
      <div class="row">
        <button class="small" on.click={marking.find_typed(state.scan, state.scan + 1)}>
          <Icon name={icons.scan_text}/>"Find typed marks"
        </button>
        <LineMenu/>
      </div>
    }
  </section>
}

fn invitation() -> Str {
  if marking.sheet.text().is_empty() {
    return "This scan is blank. It can go on the unplaced pile."
  }

  "Click or drag a box round a heading, a reference, a date, a page counter, a seal or a mention of an attachment."
}

view MarkRow(index: Size, mark: Mark) {
  live name = "mark {index + 1}"

  <li
    class="kind-{mark.kind.name}"
    class.selected={marking.selected == index}
    on.focusin={marking.select(mark)}
  >
    <select
      aria-label="Kind of {@name}"
      value={mark.kind}
      on.change={marking.change_kind(index, value)}
    >
      for kind in Kind.all { <option value={kind.name}>{kind.label}</option> }
    </select>
    <input
      aria-label="Text of {@name}"
      spellcheck="false"
      value={mark.text}
      on.input={marking.correct(index, value)}
    />
    <button class="ghost icon small" aria-label="Remove {@name}" on.click={marking.remove(index)}>
      <Icon name={icons.x}/>
    </button>
    if not mark.is_readable() {
      <small class="warning">{advice(mark)}</small>
    } else if not is_used(marking.marks, index) {
      <small class="warning">"Not used, since a later mark is of the same kind."</small>
    }
  </li>
}

fn meaning(mark: Mark) -> Text? {
  match mark.kind {
    :reference => read_reference(mark.text)
    :date => read_date(mark.text).map(date_text)
    :counter => read_counter(mark.text).map(counter => "sheet {counter.label()}")
    else => none
  }
}

fn advice(mark: Mark) -> Str {
  if mark.text.has(illegible) {
    if marking.sheet.is_recognized() { return "Type what the “?” stands for." }
    return "A blot hides the “?”. Look closely, and type it in."
  }

  match mark.kind {
    :date => "Type a date such as 4 March 1987."
    :counter => "Type a counter such as 2, or 2 of 4."
    else => "Type what it says."
  }
}

// This is how to mark without a pointer.
view LineMenu() {
  <menus.Menu class="small ghost" popup_class="long-menu">
    view label() { "Pick a line" <Icon name={icons.chevron_down}/> }
    for at, mark in lines() key at {
      <menus.MenuItem on.click={marking.add(mark)}>{mark.text}</menus.MenuItem>
    }
  </menus.Menu>
}

fn lines() -> List<Mark> {
  kind = marking.wanted_kind
  marking.sheet.phrases.map(it => mark_phrase(it, kind))
    + marking.sheet.seals.map(it => mark_seal(it, kind))
}
