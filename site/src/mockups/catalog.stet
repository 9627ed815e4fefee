// The screens that are under review.
import ../rules/component { Component }
import ../rules/screen { Element, Screen, locate }
import ./cabin
import ./checkout
import ./home
import ./search

pub const screens: List<Screen> = [
  home.design(), search.design(), cabin.design(), checkout.design(),
]

pub fn screen_number_of(element: Str) -> Int? { locate(screens, element)?.screen_number }

pub fn path_to(element: Str) -> List<Element> {
  found = locate(screens, element) else return []
  screens[found.screen_number].path_to(found.position)
}

pub fn screens_using(component: Component) -> List<Text> {
  var names = List<Text>()
  for screen in screens {
    if screen.elements.any(element => element.component == component) { names.push(screen.name()) }
  }

  names
}
