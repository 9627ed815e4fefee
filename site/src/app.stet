import widgets/tabs
import widgets/tooltips
import ./views/stage { Stage }
import ./views/top_bar { TopBar }
import ./views/width_bar { WidthBar }

view Page() {
  <div class="app">
    <TopBar/>
    <main>
      <tabs.Panel id="pages" class="page">
        <WidthBar/>
        <Stage/>
      </tabs.Panel>
    </main>
    <tooltips.Tooltips/>
  </div>
}
