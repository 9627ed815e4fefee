import ../state/draft
import ./composer { Composer }
import ./remark_list { RemarkList }

pub view SidePanel() {
  <aside id="side-panel" aria-label="Remarks on this screen" tabindex="-1">
    if draft.wording is some(wording) { <Composer wording={wording}/> }
    <RemarkList/>
  </aside>
}
