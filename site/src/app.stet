import widgets/toasts
import widgets/tooltips
import ./views/top_bar { TopBar }
import ./views/workbench { Workbench }

view Page() {
  <div class="app">
    <TopBar/>
    <main><Workbench/></main>
    <toasts.ToastList/>
    <tooltips.Tooltips/>
  </div>
}
