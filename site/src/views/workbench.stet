// The screen for marking: the run of scans, the open one, and what's known about it.
import extra/panes { Pane, Panes }
import ../rules/decisions { is_in_run }
import ../state
import ./boundary { BoundaryPanel }
import ./desk { Desk }
import ./document { DocumentPanel }
import ./folders { Folders }
import ./help { Welcome }
import ./mark_list { MarkList }
import ./place { PlacePanel }

const layout = [
  Pane { label: "The run of scans", size: 320, least: 200 },
  Pane { label: "The open scan", least: 340 },
  Pane { label: "This scan's marks", size: 350, least: 300 },
]

// Below this width the three panes don't fit, and the run is left to the screen for dividing.
const narrow_window = "(max-width: 900px)"

pub view Workbench() {
  var is_narrow = Window.matches_media(narrow_window)

  task follow_window {
    loop {
      await Window.wait_for(["resize"])
      @is_narrow = Window.matches_media(narrow_window)
    }
  }

  if @is_narrow { <div class="stacked"><Desk/><Inspector/></div> } else { <SideBySide/> }
}

view SideBySide() {
  <Panes panes={layout}>
    view pane(index) {
      match index {
        0 => <nav class="run" aria-label="The run of scans"><Folders/></nav>
        1 => <Desk/>
        else => <Inspector/>
      }
    }
  </Panes>
}

view Inspector() {
  <aside class="inspector" aria-label="About this scan">
    if state.is_untouched { <Welcome/> }
    <MarkList/>
    if is_in_run(state.work.decisions, state.scan) { <BoundaryPanel/> }
    if state.survey.entry_of(state.scan) is some(entry) { <DocumentPanel entry={entry}/> }
    <PlacePanel/>
  </aside>
}
