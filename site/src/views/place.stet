// Takes the open scan out of the run or puts it back, and keeps the clerk's note on it.
import icons { Icon }
import widgets/menus
import ../deciding
import ../rules/decisions { is_in_run }
import ../state

pub view PlacePanel() {
  live home = state.survey.entry_of(state.scan)?.document
  live is_moved = not is_in_run(state.work.decisions, state.scan)
  live others = state.survey.entries.filter(entry => entry.document != @home)

  <section class="panel" aria-label="Place and note">
    <h2>"This scan"</h2>
    if @home is none {
      <p>"It's on the unplaced pile."</p>
    } else if @is_moved {
      <p>"You filed it here from elsewhere in the box."</p>
    }
    <div class="row">
      if @is_moved {
        <button class="small" on.click={deciding.place(state.scan, :in_run)}>
          "Return to the run"
        </button>
      }
      if @home is not none {
        <button
          class="small"
          data-tip="Move it to the unplaced pile"
          on.click={deciding.place(state.scan, :unplaced)}
        >
          <Icon name={icons.inbox}/>"Set aside"
        </button>
      }
      <menus.Menu class="small ghost" popup_class="long-menu" disabled={@others.is_empty()}>
        view label() { "File in" <Icon name={icons.chevron_down}/> }
        for entry in @others key entry.document.first {
          <menus.MenuItem on.click={deciding.place(state.scan, :filed_with(entry.document.first))}>
            "{entry.label()} {entry.title()}"
          </menus.MenuItem>
        }
      </menus.Menu>
    </div>
    <textarea
      key={(state.box_id, state.scan)}
      aria-label="Note"
      placeholder="A note for the contents list"
      value={state.work.notes[state.scan]}
      on.input={deciding.write_note(state.scan, value)}
    ></textarea>
  </section>
}
