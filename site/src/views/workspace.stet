// A screen under review: its mockup, and its remarks beside it, or below it in a narrow window.
import extra/panes { Pane, Panes }
import ../state/viewport
import ./hint_bar { HintBar }
import ./side_panel { SidePanel }
import ./stage { Stage }
import ./width_bar { WidthBar }

const columns = [
  Pane { label: "Mockup", least: 420 },
  Pane { label: "Remarks", size: 372, least: 320, most: 600 },
]

pub view Workspace() {
  if viewport.is_window_narrow {
    <div class="stacked"><Mockup/><SidePanel/></div>
  } else {
    <Panes panes={columns}>
      view pane(index) {
        if index == 0 { <Mockup/> } else { <SidePanel/> }
      }
    </Panes>
  }
}

view Mockup() {
  <div class="mockup-pane"><WidthBar/><Stage/><HintBar/></div>
}
