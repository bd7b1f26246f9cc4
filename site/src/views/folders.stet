// The whole run of scans, divided into a folder for each document, and then the unplaced pile.
import icons { Icon }
import ../deciding
import ../rules/decisions { is_in_run, previous_in_run }
import ../rules/layout { lay_out }
import ../rules/survey { Entry }
import ../state
import ./document { Confirmation, Particulars }
import ./finding_list { FindingList }
import ./thumbnail { AbsentSheet, Thumbnail }

// Folders that are spread out are larger, and have their findings and their buttons.
pub view Folders(is_spread: Bool = false) {
  task keep_open_scan_in_view {
    run while not is_spread
    restart on state.scan, state.survey.division

    await next_draw()
    Window.scroll_into_view("thumbnail-{state.scan}")
  }

  <div class="folders" class.spread={is_spread} tabindex="-1">
    for entry in state.survey.entries key entry.document.first {
      <Folder entry={entry} is_spread={is_spread}/>
    }
    <Pile/>
  </div>
}

view Folder(entry: Entry, is_spread: Bool) {
  live first = entry.document.first

  <article
    class="folder"
    class.confirmed={entry.is_confirmed}
    class.indented={follows_its_family(entry)}
    class.pinned={state.survey.seams[@first].ruling is :cut}
    aria-label="Document {entry.label()}"
  >
    <header>
      if entry.parent is not none { <Icon name={icons.paperclip}/> }
      <h3><b>{entry.label()}</b>" {entry.title()}"</h3>
      if not is_spread { <Standing entry={entry}/> }
    </header>
    if is_spread { <div class="details"><Particulars entry={entry}/></div> }
    <Sheets entry={entry} has_scissors={is_spread}/>
    if is_spread {
      <div class="details"><FindingList entry={entry}/></div>
      <footer>
        <Confirmation entry={entry}/>
        if not entry.is_confirmed and previous_in_run(state.work.decisions, @first) is not none {
          <button
            class="ghost small icon end"
            aria-label="Join scan {@first + 1} to the document before"
            data-tip="Join to the document before"
            on.click={deciding.rule(@first, :joined)}
          >
            <Icon name={icons.merge}/>
          </button>
        }
      </footer>
    }
  </article>
}

// An attachment that lies far from its parent isn't indented, or it would seem to belong to the
// folder above it.
fn follows_its_family(entry: Entry) -> Bool {
  entries = state.survey.entries
  at = entries.find_last_where(other => other.document.first < entry.document.first)
    else return false
  entries[at].number[0] == entry.number[0]
}

view Standing(entry: Entry) {
  if entry.is_confirmed {
    <span class="standing"><Icon name={icons.lock}/>"Confirmed"</span>
  } else if entry.document.scans.any(scan => state.survey.seams[scan].is_close_call()) {
    <span class="standing close">"Close call"</span>
  } else {
    <span class="standing">"Proposed"</span>
  }
}

view Sheets(entry: Entry, has_scissors: Bool) {
  <div class="sheets">
    for slot in lay_out(entry, state.survey.facts, state.work.decisions) key slot {
      match slot {
        :scan(scan) => <div class="slot">
          if has_scissors
              and not entry.is_confirmed
              and scan != entry.document.first
              and is_in_run(state.work.decisions, scan) {
            <button
              class="plain scissors"
              aria-label="Cut before scan {scan + 1}"
              data-tip="Begin a document here"
              on.click={deciding.rule(scan, :cut)}
            >
              <Icon name={icons.scissors}/>
            </button>
          }
          <Thumbnail scan={scan}/>
        </div>
        :absent(absence) => <AbsentSheet absence={absence}/>
      }
    }
  </div>
}

view Pile() {
  <article class="pile" aria-label="Unplaced pile">
    <header><Icon name={icons.inbox}/><h3>"Unplaced pile"</h3></header>
    <div class="sheets">
      for scan in state.survey.division.unplaced { <Thumbnail scan={scan}/> }
      if state.survey.division.unplaced.is_empty() {
        <p class="muted">"Scans that you set aside wait here."</p>
      }
    </div>
  </article>
}
