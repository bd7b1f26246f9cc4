import widgets/tabs
import widgets/toasts
import widgets/tooltips
import ./state
import ./views/overview { Overview }
import ./views/top_bar { TopBar }
import ./views/workbench { Workbench }

view Page() {
  <div class="app">
    <TopBar/>
    <main>
      <tabs.Panel id="screens" class="screen">
        match state.screen {
          :mark => <Workbench/>
          :divide => <Overview/>
        }
      </tabs.Panel>
    </main>
    <toasts.ToastList/>
    <tooltips.Tooltips/>
  </div>
}
