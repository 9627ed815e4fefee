// Marks that lie over a mockup. They're placed by percentages, so they keep up as it's scaled.
import ../rules/geometry { Rect }
import ../rules/layout { Layout }
import ../rules/pinning
import ../state/viewport

pub type Kind = chosen | candidate | enclosed | dragged

pub fn percent(part: Int, whole: Int) -> F64 { 100.0 * F64(part) / F64(whole) }

// Marks an element, if this layout shows it.
pub view Outline(kind: Kind, layout: Layout, element: Str) {
  box = pinning.box_of(viewport.screen, layout, element) else return

  <Mark kind={kind} layout={layout} box={box}>
    if kind == :candidate and viewport.screen.element(element) is some(found) {
      <span class="name" class.from-right={box.x > layout.width / 2}>{found.name}</span>
    }
  </Mark>
}

pub view Mark(kind: Kind, layout: Layout, box: Rect, children: view()) {
  <div
    class="mark {kind.name}"
    style.left="{percent(box.x, layout.width)}%"
    style.top="{percent(box.y, layout.height)}%"
    style.width="{percent(box.width, layout.width)}%"
    style.height="{percent(box.height, layout.height)}%"
  >
    children()
  </div>
}
