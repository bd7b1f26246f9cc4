import icons { Icon }
import widgets/dialog
import widgets/menus
import widgets/tabs
import ../boxes/boxes { BoxName }
import ../commands
import ../state

pub view TopBar() {
  <header class="top-bar">
    <h1><Icon name={icons.archive}/><span>"Dividing the Scanned Box"</span></h1>
    <tabs.Tabs
      id="screens"
      aria-label="Steps"
      items={state.Screen.all}
      selected={state.screen}
      on.select={state.show(value)}
    >
      view label(screen) { {screen.label} }
    </tabs.Tabs>
    <div class="actions">
      <Progress/>
      <BoxMenu/>
      <button
        class="ghost icon"
        aria-label="Undo"
        data-tip="Undo"
        disabled={not state.can_undo}
        on.click={state.undo_change()}
      >
        <Icon name={icons.undo_2}/>
      </button>
      <button
        class="ghost icon"
        aria-label="Redo"
        data-tip="Redo"
        disabled={not state.can_redo}
        on.click={state.redo_change()}
      >
        <Icon name={icons.redo_2}/>
      </button>
      <button class="ghost icon" aria-label="Help" data-tip="Help" on.click={commands.run(:help)}>
        <Icon name={icons.info}/>
      </button>
    </div>
  </header>
}

view Progress() {
  live done = state.survey.confirmed_count()
  live total = state.survey.entries.size

  <div class="progress">
    <span id="progress">"{@done} of {@total} confirmed"</span>
    <progress aria-label="Documents confirmed" max={max(@total, 1)} value={@done}></progress>
  </div>
}

view BoxMenu() {
  <menus.Menu id="box" class="ghost">
    view label() { {state.box.name} <Icon name={icons.chevron_down}/> }
    for box in BoxName.all {
      <menus.RadioItem checked={box == state.box_id} on.click={state.open_box(box)}>
        "{box.code}: {box.subject}"
      </menus.RadioItem>
    }
    <hr/>
    <menus.MenuItem on.click={ask_to_start_over()}>"Start this box over…"</menus.MenuItem>
  </menus.Menu>
}

action ask_to_start_over() {
  skip if running

  detail = "Your marks, rulings and notes on it will be cleared."
  if await dialog.confirm(
    "Start {state.box.name} over?",
    detail: detail,
    accept: "Start over",
    is_destructive: true,
  ) {
    state.start_over()
  }
}
