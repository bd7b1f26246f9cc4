// A document's particulars, and the button that confirms it.
import icons { Icon }
import ../deciding
import ../rules/survey { Entry }
import ../wording { date_text, scan_ranges }

pub view DocumentPanel(entry: Entry) {
  <section class="panel" aria-label="This document">
    <h2>"Document {entry.label()}"</h2>
    <hgroup>
      <h3>{entry.title()}</h3>
      <Particulars entry={entry}/>
    </hgroup>
    <div class="row"><Confirmation entry={entry}/></div>
  </section>
}

pub view Particulars(entry: Entry) {
  live scans = entry.document.scans
  live extent = "{if @scans.size == 1 { "Scan" } else { "Scans" }} {scan_ranges(@scans)}"

  <p class="particulars muted">
    {[entry.reference, entry.date.map(date_text), some(@extent)].filter_map(it => it).join(" · ")}
  </p>
}

pub view Confirmation(entry: Entry) {
  if not entry.is_confirmed {
    <button
      class="primary small"
      aria-label="Confirm document {entry.label()}"
      on.click={deciding.confirm(entry.document)}
    >
      <Icon name={icons.check}/>"Confirm document"
    </button>
  } else {
    <span class="confirmed"><Icon name={icons.lock}/>"Confirmed"</span>
    if not deciding.gaps_to_reopen(entry.document).is_empty() {
      <button
        class="ghost small end"
        aria-label="Reopen document {entry.label()}"
        data-tip="Let the marks move its boundaries again"
        on.click={deciding.reopen(entry.document)}
      >
        "Reopen"
      </button>
    }
  }
}
