// Whether a document begins at the open scan: what the marks say, and the clerk's ruling on it.
import ../deciding
import ../rules/clues { Seam }
import ../rules/decisions { Ruling, previous_in_run }
import ../state

pub view BoundaryPanel() {
  live seam = state.survey.seams[state.scan]

  <section class="panel" aria-label="Boundary">
    <h2>"Does a document begin here?"</h2>
    if previous_in_run(state.work.decisions, state.scan) is none {
      <p id="verdict">"Yes. This is the first scan of the run."</p>
    } else {
      <p id="verdict">{verdict(@seam)}</p>
      <Clues seam={@seam}/>
      if @seam.is_disputed() {
        <p class="warning">"The marks point the other way. Your ruling stands."</p>
      }
      <div class="segmented" role="group" aria-label="Your ruling">
        <Choice ruling={:cut}>"Begins here"</Choice>
        <Choice ruling={:joined}>"Continues"</Choice>
        <Choice ruling={:open}>"Follow marks"</Choice>
      </div>
    }
  </section>
}

fn verdict(seam: Seam) -> Text {
  answer = if seam.is_proposed() { "Yes" } else { "No" }
  match seam.ruling {
    :cut => "Yes, as you confirmed."
    :joined => "No, as you confirmed."
    :open if seam.clues.is_empty() => "Nothing that's marked says so."
    :open if seam.is_close_call() => "{answer}, but it's a close call."
    :open => "{answer}, going by the marks."
  }
}

view Clues(seam: Seam) {
  <ul class="clues">
    for clue in seam.clues {
      <li class.for={clue.weight > 0}>
        <b>
          if clue.weight > 0 { "For" } else { "Against" }
        </b>
        " {clue.label}"
      </li>
    }
  </ul>
}

view Choice(ruling: Ruling, children: view()) {
  <button
    class="small"
    aria-pressed={state.survey.seams[state.scan].ruling == ruling}
    on.click={deciding.rule(state.scan, ruling)}
  >
    children()
  </button>
}
