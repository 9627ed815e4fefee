import ./remark_list { RemarkList }

pub view SidePanel() {
  <aside id="side-panel" aria-label="Remarks on this screen" tabindex="-1">
    <RemarkList/>
  </aside>
}
