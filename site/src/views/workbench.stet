// The screen for marking: the open scan, and what's known about it.
import extra/panes { Pane, Panes }
import ./desk { Desk }
import ./mark_list { MarkList }

const layout = [
  Pane { label: "The open scan", least: 340 },
  Pane { label: "This scan's marks", size: 350, least: 300 },
]

pub view Workbench() {
  <Panes panes={layout}>
    view pane(index) {
      if index == 0 { <Desk/> } else { <Inspector/> }
    }
  </Panes>
}

view Inspector() {
  <aside class="inspector" aria-label="About this scan">
    <MarkList/>
  </aside>
}
