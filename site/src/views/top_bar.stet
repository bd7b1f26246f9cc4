import icons { Icon }
import uploads
import widgets/dialog
import widgets/menus
import widgets/tabs
import ../bookmark { Screen }
import ../boxes/boxes { BoxId, BoxName }
import ../commands
import ../editing
import ../handing
import ../opening
import ../shelf
import ../state

pub view TopBar() {
  <header class="top-bar">
    <h1><Icon name={icons.archive}/><span>"Dividing the Scanned Box"</span></h1>
    <tabs.Tabs
      id="screens"
      aria-label="Steps"
      items={Screen.all}
      selected={state.screen}
      on.select={state.show(value)}
    >
      view label(screen) { {screen.label} }
    </tabs.Tabs>
    <div class="actions">
      <Progress/>
      <BoxMenu/>
      <button
        class="ghost icon"
        aria-label="Undo"
        data-tip="Undo"
        disabled={not editing.can_undo}
        on.click={editing.undo_change()}
      >
        <Icon name={icons.undo_2}/>
      </button>
      <button
        class="ghost icon"
        aria-label="Redo"
        data-tip="Redo"
        disabled={not editing.can_redo}
        on.click={editing.redo_change()}
      >
        <Icon name={icons.redo_2}/>
      </button>
      <button class="ghost icon" aria-label="Help" data-tip="Help" on.click={commands.run(:help)}>
        <Icon name={icons.info}/>
      </button>
    </div>
  </header>
}

view Progress() {
  live done = state.survey.confirmed_count()
  live total = state.survey.entries.size

  <div class="progress">
    <span id="progress">"{@done} of {@total} confirmed"</span>
    <progress aria-label="Documents confirmed" max={max(@total, 1)} value={@done}></progress>
  </div>
}

view BoxMenu() {
  // The box that the file she's choosing is for, or none if it's to be a new one.
  var adding_to: handing.Target? = none

  fn choose_file(target: handing.Target?) {
    @adding_to = target
    Window.click_match("#choose-box", 0)
  }

  fn take_file(file: File) {
    if @adding_to is some(box) { handing.ask_to_add(box, file) } else { handing.bring_in(file) }
  }

  <menus.Menu id="box" class="ghost" popup_class="long-menu">
    view label() {
      <span class="box-name">{state.box.name}</span> <Icon name={icons.chevron_down}/>
    }
    for box in BoxName.all {
      <BoxChoice id={:built_in(box)}>"{box.code}: {box.subject}"</BoxChoice>
    }
    for box in shelf.boxes {
      <BoxChoice id={:brought(box.id)}>{box.label.title}</BoxChoice>
    }
    <hr/>
    <menus.MenuItem on.click={choose_file(none)}>"Bring in a box…"</menus.MenuItem>
    if handing.target is some(box) {
      <menus.MenuItem on.click={choose_file(box)}>"Add scans…"</menus.MenuItem>
    }
    <menus.MenuItem on.click={handing.save_to_file()}>"Save to a file"</menus.MenuItem>
    <hr/>
    <menus.MenuItem on.click={ask_to_start_over()}>"Start this box over…"</menus.MenuItem>
    if state.box_id is :brought(id) {
      <menus.MenuItem on.click={handing.ask_to_remove(id, state.box.name)}>
        "Remove this box…"
      </menus.MenuItem>
    }
  </menus.Menu>

  // The menu has gone by the time that a file is chosen, so this stands outside it.
  <uploads.FileButton
    id="choose-box"
    hidden
    multiple={false}
    on.files={for file in value { take_file(file) }}
  >
    "Choose a file"
  </uploads.FileButton>
}

view BoxChoice(id: BoxId, children: view()) {
  <menus.RadioItem checked={id == state.box_id} on.click={opening.open_box(id)}>
    children()
  </menus.RadioItem>
}

action ask_to_start_over() {
  skip if running

  // Another tab may remove the box while she's being asked.
  asked_of = copy state.box_id
  detail = "Your marks, rulings and notes on it will be cleared."
  if await dialog.confirm(
    "Start {state.box.name} over?",
    detail: detail,
    accept: "Start over",
    is_destructive: true,
  ) {
    if state.box_id == asked_of { editing.start_over() }
  }
}
