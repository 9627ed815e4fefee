// The screens that are under review.
import ../rules/component { Component }
import ../rules/screen { Element, Screen }
import ./cabin
import ./checkout
import ./home
import ./search

pub const screens: List<Screen> = [
  home.design(), search.design(), cabin.design(), checkout.design(),
]

// Which of the screens has this element. A review from another version may name one that none has.
pub fn screen_number_of(element: Str) -> Int? {
  try screens.find_where(screen => screen.position_of(element) is not none)
}

pub fn path_to(element: Str) -> List<Element> {
  for screen in screens {
    if screen.position_of(element) is some(position) { return screen.path_to(position) }
  }

  []
}

pub fn screens_using(component: Component) -> List<Text> {
  var names = List<Text>()
  for screen in screens {
    if screen.elements.any(element => element.component == component) { names.push(screen.name()) }
  }

  names
}
