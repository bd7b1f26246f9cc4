import widgets/dialog
import widgets/tabs
import widgets/toasts
import widgets/tooltips
import ./boxes/box_file { SavedBox }
import ./commands
import ./deciding
import ./editing
import ./opening
import ./rules/work { Work }
import ./shelf
import ./state
import ./stores
import ./views/contents_list { ContentsList }
import ./views/help { Help }
import ./views/overview { Overview }
import ./views/top_bar { TopBar }
import ./views/workbench { Workbench }

// No handler rules on a boundary or moves a scan, except through the clerk's decision to do so.
claim never uses Work.rule except [deciding.rule]
claim never uses Work.confirm except [deciding.confirm, deciding.confirm_all]
claim never uses Work.reopen except [deciding.reopen]
claim never uses Work.place except [deciding.place]
claim never uses Work.take_out except [deciding.place]
claim never uses Work.put_back except [deciding.place]

// Nor does one make or forget a choice of attachment.
claim never uses Work.attach except [deciding.attach, deciding.apply_choice]

claim never uses Work.drop_choice except [
  deciding.attach,
  deciding.apply_choice,
  deciding.drop_choice,
]

// A handler only saves work as a step of Undo.
claim never uses stores.save except [editing.change, editing.undo_change, editing.redo_change]

// A box is only removed once she has said so.
claim before shelf.remove(_) { dialog.confirm returned true }

// Likewise for adding scans, which can't be taken out again.
claim before shelf.add_scans(_, _) { dialog.confirm returned true }
claim never uses SavedBox.add_scans except [shelf.add_scans]

view Page() {
  if opening.is_waiting { <p class="empty" role="status">"Opening the box…"</p> } else { <Office/> }
}

view Office() {
  <div class="app" on.keydown={commands.press(event)} on.focusin={editing.end_typing()}>
    <TopBar/>
    <main>
      <tabs.Panel id="screens" class="screen" key={(state.box_id, state.screen)}>
        match state.screen {
          :mark => <Workbench/>
          :divide => <Overview/>
          :contents => <ContentsList/>
        }
      </tabs.Panel>
    </main>
    if commands.shows_help { <Help/> }
    <dialog.ConfirmDialog/>
    <toasts.ToastList/>
    <tooltips.Tooltips/>
  </div>
}
