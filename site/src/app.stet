import widgets/dialog
import widgets/tabs
import widgets/toasts
import widgets/tooltips
import ./state/viewport
import ./views/changes_page { ChangesPage }
import ./views/keys
import ./views/top_bar { TopBar }
import ./views/workspace { Workspace }

view Page() {
  <div class="app" on.keydown={keys.press(event)}>
    <TopBar/>
    <main>
      <tabs.Panel id="pages" class="page">
        if viewport.is_listing_changes { <ChangesPage/> } else { <Workspace/> }
      </tabs.Panel>
    </main>
    <keys.Help/>
    <dialog.ConfirmDialog/>
    <toasts.ToastList/>
    <tooltips.Tooltips/>
  </div>
}
