// What else is open about an element's component, on any screen.
import ../mockups/catalog
import ../rules/changes
import ../state/change_list
import ../state/pins
import ./remark_parts { Number }

// `except` is the id of the remark that this is shown beside.
pub view Related(element: Str, except: Text?) {
  path = catalog.path_to(element)
  component = path.last()?.component else return
  gathered = changes.about(component, change_list.all)
  others = gathered.filter(change => change.remark.is_open() and change.remark.id != except)

  if others.is_empty() { return }

  <div class="related">
    <h3>"Also open on {component.label}"</h3>
    for change in others key change.remark.id {
      <button
        type="button"
        class="plain"
        data-tip={change.remark.text}
        on.click={pins.visit(change.remark)}
      >
        <Number remark={change.remark}/>
        <span class="gist"><b>{change.screen}</b> " {change.remark.text}"</span>
      </button>
    }
  </div>
}
