import icons { Icon }
import widgets/tabs
import ../mockups/catalog
import ../rules/pinning
import ../rules/remark { Remark }
import ../state/remarks
import ../state/viewport
import ./symbols { IconButton }

pub view TopBar() {
  <header class="top-bar">
    <h1><Icon name={icons.map_pin}/> "Critique"</h1>
    <tabs.Tabs
      id="pages"
      class="page-tabs"
      aria-label="Screens"
      items={List.filled_by(catalog.screens.size, number => number)}
      selected={viewport.screen_number}
      on.select={viewport.show_screen(value)}
    >
      view label(number) {
        screen = catalog.screens[number]
        <Label name={screen.name()} listed={pinning.remarks_on(screen, remarks.all)}/>
      }
    </tabs.Tabs>
    <div class="tools">
      <IconButton
        icon={icons.undo_2}
        label="Undo"
        disabled={not remarks.can_undo}
        on.click={remarks.undo()}
      />
      <IconButton
        icon={icons.redo_2}
        label="Redo"
        disabled={not remarks.can_redo}
        on.click={remarks.redo()}
      />
    </div>
  </header>
}

view Label(name: Str, listed: [Remark]) {
  "{name} "
  <span class="badge count">"{listed.count(remark => remark.is_open())}"</span>
  <span class="sr-only">" open"</span>
}
