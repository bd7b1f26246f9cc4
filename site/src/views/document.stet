// A document's particulars, and the button that confirms it.
import icons { Icon }
import widgets/menus
import ../deciding
import ../state
import ../rules/confirming { can_reopen }
import ../rules/decisions { is_in_run }
import ../rules/survey { Entry }
import ../rules/wording { date_text, scan_ranges }
import ./finding_list { FindingList }

pub view DocumentPanel(entry: Entry) {
  <section class="panel" aria-label="This document">
    <h2>"Document {entry.label()}"</h2>
    <hgroup>
      <h3>{entry.title()}</h3>
      <Particulars entry={entry}/>
    </hgroup>
    <FindingList entry={entry}/>
    <ParentChoice entry={entry}/>
    <div class="row"><Confirmation entry={entry}/></div>
  </section>
}

pub view Particulars(entry: Entry) {
  live scans = entry.document.scans
  live extent = "{if @scans.size == 1 { "Scan" } else { "Scans" }} {scan_ranges(@scans)}"

  <p class="particulars muted">
    {[entry.reference, entry.date.map(date_text), some(@extent)].filter_map(it => it).join(" · ")}
  </p>
}

pub view Confirmation(entry: Entry) {
  if not entry.is_confirmed {
    <button
      class="primary small"
      aria-label="Confirm document {entry.label()}"
      on.click={deciding.confirm(entry.document)}
    >
      <Icon name={icons.check}/>"Confirm document"
    </button>
  } else {
    <span class="confirmed"><Icon name={icons.lock}/>"Confirmed"</span>
    if can_reopen(state.work.decisions, entry.document) {
      <button
        class="ghost small end"
        aria-label="Reopen document {entry.label()}"
        data-tip="Let the marks move its boundaries again"
        on.click={deciding.reopen(entry.document)}
      >
        "Reopen"
      </button>
    } else {
      <p class="no-reopen muted">{why_no_reopen(entry.document.first)}</p>
    }
  }
}

// A document that can't be reopened has no scan in the run but its first, if that.
fn why_no_reopen(first: Size) -> Text {
  if not is_in_run(state.work.decisions, first) {
    "It has only filed scans, which no mark can move."
  } else if state.scan_count == 1 {
    "It's the only scan in the box."
  } else if first == 0 or first == state.scan_count - 1 {
    "Its only boundary belongs to the confirmed document beside it."
  } else {
    "Its boundaries belong to the confirmed documents beside it."
  }
}

view ParentChoice(entry: Entry) {
  live document = entry.document
  live attachment = state.work.decisions[@document.first].choice.attachment
  live parent = entry.parent.map(index => state.survey.entries[index])
  live has_lapsed_under = entry.findings.any(it => it is :lapsed(lapse) and lapse.chosen != :alone)

  <menus.Menu id="parent" class="small parent" popup_class="long-menu">
    view label() {
      <Icon name={icons.paperclip}/>
      <span>
        if @parent is some(it) { "Attached to {it.label()} {it.title()}" } else { "Stands alone" }
      </span>
      <Icon name={icons.chevron_down}/>
    }
    <menus.RadioItem
      checked={@attachment is :as_proposed}
      on.click={deciding.attach(@document, :as_proposed)}
    >
      "As the marks propose"
    </menus.RadioItem>
    <menus.RadioItem
      checked={@attachment is not :as_proposed and @parent is none and not @has_lapsed_under}
      on.click={deciding.attach(@document, :alone)}
    >
      "On its own"
    </menus.RadioItem>
    for other in state.survey.entries key other.document.first {
      if other.document.first < @document.first {
        <menus.RadioItem
          checked={@attachment is :under(_) and @parent == other}
          on.click={deciding.attach(@document, :under(other.document.first))}
        >
          "Under {other.label()} {other.title()}"
        </menus.RadioItem>
      }
    }
  </menus.Menu>
}
