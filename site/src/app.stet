import widgets/dialog
import widgets/tabs
import widgets/toasts
import widgets/tooltips
import ./commands
import ./state
import ./views/help { Help }
import ./views/contents_list { ContentsList }
import ./views/overview { Overview }
import ./views/top_bar { TopBar }
import ./views/workbench { Workbench }

view Page() {
  <div class="app" on.keydown={commands.press(event)}>
    <TopBar/>
    <main>
      <tabs.Panel id="screens" class="screen" key={(state.box, state.screen)}>
        match state.screen {
          :mark => <Workbench/>
          :divide => <Overview/>
          :contents => <ContentsList/>
        }
      </tabs.Panel>
    </main>
    if commands.shows_help { <Help/> }
    <dialog.ConfirmDialog/>
    <toasts.ToastList/>
    <tooltips.Tooltips/>
  </div>
}
