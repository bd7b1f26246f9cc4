import widgets/dialog
import widgets/shortcuts
import ../commands
import ../state

pub view Help() {
  <dialog.Dialog class="help" aria-label="Help" on.close={commands.close_help()}>
    <header>
      <h2>"How to divide a box"</h2>
      <button on.click={commands.close_help()}>"Close"</button>
    </header>
    <ol>
      <li>
        <b>"Mark. "</b>
        "Click a line, or drag a box round a few words. The page reads what's inside and guesses its kind, and you can correct both."
      </li>
      <li>
        <b>"Divide. "</b>
        "The marks propose where documents begin, which are attachments, and which sheets are absent or repeated. Confirm what's right, and later marks won't move its boundaries."
      </li>
      <li>
        <b>"Export. "</b>
        "The contents list has every scan, in a document or on the unplaced pile, with your notes."
      </li>
    </ol>
    <p class="muted">
      "Box 14 and Box 9 are made up. Your work is saved in this browser. From the box menu, you can bring in a scanner's text, add later scans to it, or save a box to a file for a colleague."
    </p>
    <shortcuts.Sheet commands={commands.all}/>
  </dialog.Dialog>
}

// This stands above the marks until the clerk has changed something in the box.
pub view Welcome() {
  live example_size = state.box.example_size()

  <section class="panel welcome" aria-label="Getting started">
    <p>
      <b>
        "{state.box.name} was scanned as one run of {state.scan_count.with_noun("page", "pages")}. "
      </b>
      "Click or box what you see on each, and the run divides itself into documents."
      if @example_size > 0 { " The first {@example_size} are marked as an example." }
    </p>
    if state.scan < @example_size {
      <div>
        <button class="primary small" on.click={state.go_to(@example_size)}>
          "Start at scan {@example_size + 1}"
        </button>
      </div>
    }
  </section>
}
