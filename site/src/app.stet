import widgets/dialog
import widgets/tabs
import widgets/tooltips
import ./views/top_bar { TopBar }
import ./views/workspace { Workspace }

view Page() {
  <div class="app">
    <TopBar/>
    <main>
      <tabs.Panel id="pages" class="page">
        <Workspace/>
      </tabs.Panel>
    </main>
    <dialog.ConfirmDialog/>
    <tooltips.Tooltips/>
  </div>
}
