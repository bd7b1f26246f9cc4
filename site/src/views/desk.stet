// The open scan, and the buttons that turn to the next.
import icons { Icon }
import ../state
import ./picture { Picture }

pub view Desk() {
  <section class="desk dark" aria-label="The open scan">
    <div class="stage">
      <div class="sheet">
        <Picture
          box={state.box}
          index={state.scan}
          id="scan"
          role="img"
          aria-label="Scan {state.scan + 1}"
        />
      </div>
    </div>
    <Pager/>
  </section>
}

view Pager() {
  <div class="pager">
    <button
      class="ghost icon"
      aria-label="Previous scan"
      disabled={state.scan == 0}
      on.click={state.go_to(state.scan - 1)}
    >
      <Icon name={icons.chevron_left}/>
    </button>
    <span id="position" aria-live="polite">"Scan {state.scan + 1} of {state.scan_count}"</span>
    <button
      class="ghost icon"
      aria-label="Next scan"
      disabled={state.scan + 1 == state.scan_count}
      on.click={state.go_to(state.scan + 1)}
    >
      <Icon name={icons.chevron_right}/>
    </button>
  </div>
}
