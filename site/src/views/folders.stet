// The whole run of scans, divided into a folder for each document, and then the unplaced pile.
import icons { Icon }
import ../rules/layout { lay_out }
import ../rules/survey { Entry }
import ../state
import ./thumbnail { AbsentSheet, Thumbnail }

pub view Folders(on.open) {
  task keep_open_scan_in_view {
    restart on state.scan, state.survey.division

    await next_draw()
    Window.scroll_into_view("thumbnail-{state.scan}")
  }

  <div class="folders">
    for entry in state.survey.entries key entry.document.first {
      <Folder entry={entry} on.open={on.open()}/>
    }
    <Pile on.open={on.open()}/>
  </div>
}

view Folder(entry: Entry, on.open) {
  <article
    class="folder"
    class.confirmed={entry.is_confirmed}
    class.attached={entry.parent is not none}
    aria-label="Document {entry.label()}"
  >
    <header>
      if entry.parent is not none { <Icon name={icons.paperclip}/> }
      <h3><b>{entry.label()}</b>" {entry.title()}"</h3>
      <Standing entry={entry}/>
    </header>
    <div class="sheets">
      for slot in lay_out(entry, state.survey.facts, state.work.decisions) key slot {
        match slot {
          :scan(scan) => <Thumbnail scan={scan} on.open={on.open()}/>
          :absent(absence) => <AbsentSheet absence={absence}/>
        }
      }
    </div>
  </article>
}

view Standing(entry: Entry) {
  if entry.is_confirmed {
    <span class="standing"><Icon name={icons.lock}/>"Confirmed"</span>
  } else {
    <span class="standing">"Proposed"</span>
  }
}

view Pile(on.open) {
  <article class="pile" aria-label="Unplaced pile">
    <header><Icon name={icons.inbox}/><h3>"Unplaced pile"</h3></header>
    <div class="sheets">
      for scan in state.survey.division.unplaced { <Thumbnail scan={scan} on.open={on.open()}/> }
      if state.survey.division.unplaced.is_empty() {
        <p class="muted">"Scans that you set aside wait here."</p>
      }
    </div>
  </article>
}
