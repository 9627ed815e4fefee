// What "Also open on" lists. It goes remark by remark, so joins and the change list's filter have
// no part in it.
import ./component { Component }
import ./remark { Remark }
import ./screen { Screen, component_of }

pub fn open_by_component(screens: [Screen], remarks: [Remark]) -> Map<Component, List<Remark>> {
  claim every component: Component {
    (result.get(component) else []) == remarks
      .filter(remark => remark.is_open())
      .filter(remark => component_of(screens, remark.element) == component)
  }

  remarks
    .filter(remark => remark.is_open())
    .group_by(remark => component_of(screens, remark.element))
}

// Those that tie go by number, as the change list's rows do.
pub fn worst_first(remarks: [Remark]) -> List<Remark> {
  claim is_permutation(result, remarks)
  claim every j, later in result {
    every i in 0..j {
      Int(result[i].severity) < Int(later.severity)
        or (result[i].severity == later.severity and result[i].number <= later.number)
    }
  }

  remarks.sorted_by(remark => (Int(remark.severity), remark.number))
}
