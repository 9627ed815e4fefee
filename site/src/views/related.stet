// What else is open about an element's component, on any screen.
import ../mockups/catalog
import ../rules/place { Place }
import ../rules/related
import ../state/pins
import ../state/remarks
import ./remark_parts { Number }

// `except` is the id of the remark that this is shown beside.
pub view Related(element: Str, except: Text?) {
  path = catalog.path_to(element)
  component = path.last()?.component else return
  open = remarks.open_by_component.get(component) else return
  others = related.worst_first(open).filter(remark => remark.id != except)

  if others.is_empty() { return }

  <div class="related">
    <h3>"Also open on {component.label}"</h3>
    for remark in others {
      <button type="button" class="plain" data-tip={remark.text} on.click={pins.visit(remark)}>
        <Number remark={remark}/>
        <span class="gist"><b>{Place(catalog.screens, remark).screen}</b> " {remark.text}"</span>
      </button>
    }
  </div>
}
