// What else is open about an element's component, on any screen.
import ../mockups/catalog
import ../rules/changes { Place }
import ../state/change_list
import ../state/pins
import ./remark_parts { Number }

// `except` is the id of the remark that this is shown beside.
pub view Related(element: Str, except: Text?) {
  path = catalog.path_to(element)
  component = path.last()?.component else return
  gathered = changes.about(component, change_list.remark_by_remark).flat_map(change => change.shown)
  others = gathered.filter(remark => remark.is_open() and remark.id != except)

  if others.is_empty() { return }

  <div class="related">
    <h3>"Also open on {component.label}"</h3>
    for remark in others {
      <button type="button" class="plain" data-tip={remark.text} on.click={pins.visit(remark)}>
        <Number remark={remark}/>
        <span class="gist"><b>{Place(catalog.screens, remark).screen}</b> " {remark.text}"</span>
      </button>
    }
  </div>
}
