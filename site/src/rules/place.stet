// Where a remark is pinned, in names for people to read.
import ./remark { Remark }
import ./screen { Screen, locate }

pub data Place { screen: Text, element: Text }

pub fn Place.new(screens: [Screen], remark: Remark) -> Place {
  // The names are from the first screen that has its element.
  claim if screens.first_where(screen => screen.has(remark.element)) is some(screen) {
    result.screen == screen.name() and any element in screen.elements {
      element.id == remark.element and result.element == element.name
    }
  }

  found = locate(screens, remark.element)
    else return Place { screen: "Removed", element: remark.path() }
  screen = screens[found.screen_number]
  Place { screen: screen.name(), element: screen.elements[found.position].name }
}
