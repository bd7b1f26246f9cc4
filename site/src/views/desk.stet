// The open scan, with the tools for marking it and the buttons that turn to the next.
import icons { Icon }
import extra/zoomable { Zoomable }
import ../commands
import ../marking
import ../rules/marks { Kind }
import ../state
import ./canvas { Canvas }

pub view Desk() {
  <section class="desk dark" aria-label="The open scan">
    <Tools/>
    <div class="stage">
      <Zoomable
        label="Zoom"
        fills
        most={if marking.sheet.scale() < 8 { 16.0 } else { 4.0 }}
        key={(state.box_id, state.scan)}
      >
        <div class="sheet"><Canvas/></div>
      </Zoomable>
    </div>
    <Pager/>
  </section>
}

view Tools() {
  <div class="tools" role="group" aria-label="What to mark">
    <Tool tool={:guess} data-tip="Guess the kind from what's in the box">"Auto"</Tool>
    for kind in Kind.all {
      <Tool tool={:mark(kind)} class="kind-{kind.name}"><i/>{kind.label}</Tool>
    }
    <Tool tool={:pan} aria-label="Move the scan" data-tip="Move and pinch the scan">
      <Icon name={icons.hand}/>
    </Tool>
  </div>
}

view Tool(tool: marking.Tool, children: view(), ...button) {
  <button aria-pressed={marking.tool == tool} on.click={marking.pick_up(tool)} ...>
    children()
  </button>
}

view Pager() {
  <div class="pager">
    <button
      class="ghost small skip"
      disabled={marking.next_unmarked is none}
      on.click={commands.run(:next_unmarked)}
    >
      "Next unmarked"
    </button>
    <button
      class="ghost icon"
      aria-label="Previous scan"
      disabled={state.scan == 0}
      on.click={state.go_to(state.scan - 1)}
    >
      <Icon name={icons.chevron_left}/>
    </button>
    <span id="position" aria-live="polite">"Scan {state.scan + 1} of {state.scan_count}"</span>
    <button
      class="ghost icon"
      aria-label="Next scan"
      disabled={state.scan + 1 == state.scan_count}
      on.click={state.go_to(state.scan + 1)}
    >
      <Icon name={icons.chevron_right}/>
    </button>
  </div>
}
