// A screen under review: its mockup, and its remarks beside it, or below it in a narrow window.
import extra/panes { Pane, Panes }
import ../state/viewport
import ./hint_bar { HintBar }
import ./side_panel { SidePanel }
import ./stage { Stage }
import ./width_bar { WidthBar }

const columns = [
  Pane { label: "Mockup", least: 420 },
  Pane { label: "Remarks", size: 372, least: 320, most: 600 },
]

// Only the styles change with the window. Drawing it afresh would lose the focus and the caret.
pub view Workspace() {
  <Panes panes={columns} class.one-column={viewport.is_window_narrow}>
    view pane(index) {
      if index == 0 { <Mockup/> } else { <SidePanel/> }
    }
  </Panes>
}

view Mockup() {
  <div class="mockup-pane"><WidthBar/><Stage/><HintBar/></div>
}
