import widgets/dialog
import widgets/tabs
import widgets/toasts
import widgets/tooltips
import ./state/pointing
import ./views/top_bar { TopBar }
import ./views/workspace { Workspace }

view Page() {
  <div class="app" on.keydown.escape={pointing.cancel()}>
    <TopBar/>
    <main>
      <tabs.Panel id="pages" class="page">
        <Workspace/>
      </tabs.Panel>
    </main>
    <dialog.ConfirmDialog/>
    <toasts.ToastList/>
    <tooltips.Tooltips/>
  </div>
}
