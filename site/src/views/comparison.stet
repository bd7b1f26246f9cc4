// Two scans side by side, with the three things that have to match for them to be duplicates.
import extra/diff_view
import extra/prose_diff
import widgets/dialog
import ../rules/marks { Facts }
import ../rules/repeats { compare }
import ../state
import ./picture { Picture }

pub view Comparison(earlier: Size, later: Size, on.close) {
  live first = state.survey.facts[earlier]
  live second = state.survey.facts[later]
  live is_duplicate = compare(@first, @second) is :duplicate

  <dialog.Dialog class="comparison" aria-label="Comparison" on.close={on.close()}>
    <header>
      <h2>
        "Scans {earlier + 1} and {later + 1} {if @is_duplicate { "are duplicates" } else { "aren't called duplicates" }}"
      </h2>
      <button on.click={on.close()}>"Close"</button>
    </header>
    <div class="pair">
      for scan in [earlier, later] {
        <Picture
          sheet={state.box.scans[scan]}
          index={scan}
          role="img"
          aria-label="Scan {scan + 1}"
        />
      }
      <div class="stack">
        <dl>
          <Check name="Counter" first={counter_text(@first)} second={counter_text(@second)}/>
          <Check name="Reference" first={@first.reference} second={@second.reference}/>
          <dt>"Text"</dt>
          if @first.text == @second.text {
            <dd class="success">"The same, word for word"</dd>
          } else {
            <dd class="danger">"Different, as shown below"</dd>
          }
        </dl>
        if @first.text != @second.text {
          <diff_view.Prose before={as_prose(@first)} after={as_prose(@second)} whole_text/>
        }
      </div>
    </div>
  </dialog.Dialog>
}

fn counter_text(facts: Facts) -> Text? { facts.counter.map(counter => counter.label()) }

// The lines are run together, so that a change in where they break doesn't show as a difference.
fn as_prose(facts: Facts) -> List<prose_diff.Paragraph> {
  prose_diff.from_text(facts.text.replace("\n", " "))
}

view Check(name: Str, first: Text?, second: Text?) {
  <dt>{name}</dt>
  match (first, second) {
    (some(a), some(b)) if a == b => <dd class="success">"The same: {a}"</dd>
    (some(a), some(b)) => <dd class="danger">"Different: {a} and {b}"</dd>
    else => <dd class="warning">"Not marked on both"</dd>
  }
}
