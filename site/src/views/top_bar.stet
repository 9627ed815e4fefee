import icons { Icon }
import widgets/tabs
import ../mockups/catalog
import ../state/viewport

pub view TopBar() {
  <header class="top-bar">
    <h1><Icon name={icons.map_pin}/> "Critique"</h1>
    <tabs.Tabs
      id="pages"
      class="page-tabs"
      aria-label="Screens"
      items={List.filled_by(catalog.screens.size, number => number)}
      selected={viewport.screen_number}
      on.select={viewport.show_screen(value)}
    >
      view label(number) { {catalog.screens[number].name()} }
    </tabs.Tabs>
  </header>
}
