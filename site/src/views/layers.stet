// The screen as a tree. It reaches any element from the keyboard, even one that's hidden.
import icons { Icon }
import extra/tree_view
import widgets/dialog
import ../rules/device { in_words }
import ../rules/screen { Screen }
import ../state/draft
import ../state/viewport

pub view LayersButton() {
  var is_open = false

  fn choose(element: Str) {
    @is_open = false
    draft.attach(element, viewport.layouts.map(layout => layout.device))
  }

  <button class="ghost small" on.click={@is_open = true}>
    <Icon name={icons.list_tree}/> "Layers"
  </button>
  if @is_open {
    <dialog.Sheet side={:right} aria-label="Layers" on.close={@is_open = false}>
      <div class="row">
        <h2>"Choose a layer"</h2>
        <button class="ghost end" on.click={@is_open = false}>"Close"</button>
      </div>
      <p class="muted">"Choose a name to remark on it, or an arrow to look inside."</p>
      <Layers screen={viewport.screen} on.select={choose(value)}/>
    </dialog.Sheet>
  }
}

view Layers(screen: Screen, on.select: Text) {
  var open = ([0] + screen.children(0)).map(position => screen.elements[position].id)

  <tree_view.Tree
    items={[item_for(screen, 0)]}
    label="Layers of {screen.name()}"
    selects_branches={true}
    open={@open}
    on.open={@open = value}
    on.select={on.select(value)}
  />
}

fn item_for(screen: Screen, position: Int) -> tree_view.Item {
  element = screen.elements[position]
  hidden_on = element.hidden_on()
  tree_view.Item {
    id: element.id,
    label: element.name,
    detail: if hidden_on.is_empty() { "" } else { "hidden on {in_words(hidden_on)}" },
    children: screen.children(position).map(child => item_for(screen, child)),
  }
}
