import icons { Icon }
import widgets/menus
import widgets/tabs
import ../mockups/catalog
import ../rules/pinning
import ../state/change_list
import ../state/history
import ../state/remarks
import ../state/viewport
import ./keys
import ./sharing { ShareButton }
import ./symbols { IconButton }

pub view TopBar() {
  <header class="top-bar">
    <h1><Icon name={icons.map_pin}/> "Critique"</h1>
    <PageTabs/>
    <div class="tools">
      <IconButton
        icon={icons.undo_2}
        label="Undo"
        disabled={not history.can_undo}
        on.click={history.undo()}
      />
      <IconButton
        icon={icons.redo_2}
        label="Redo"
        disabled={not history.can_redo}
        on.click={history.redo()}
      />
      <ShareButton/>
      <MoreMenu/>
    </div>
  </header>
}

view MoreMenu() {
  <menus.Menu aria-label="More" class="ghost icon">
    view label() { <Icon name={icons.ellipsis}/> }
    <menus.MenuItem on.click={remarks.start_over()}>"Start an empty review"</menus.MenuItem>
    <menus.MenuItem on.click={remarks.add_sample()}>"Add the sample remarks"</menus.MenuItem>
    <menus.MenuItem on.click={keys.show_help()}>"Keyboard shortcuts"</menus.MenuItem>
  </menus.Menu>
}

type Tab = screen(Int) | changes

view PageTabs() {
  live all = List.filled_by(catalog.screens.size, number => Tab.screen(number)) + [Tab.changes]
  live current: Tab = if viewport.is_listing_changes {
    :changes
  } else {
    :screen(viewport.screen_number)
  }

  <tabs.Tabs
    id="pages"
    class="page-tabs"
    aria-label="Pages"
    items={@all}
    selected={@current}
    on.select={show(value)}
  >
    view label(tab) {
      match tab {
        :screen(number) => {
          screen = catalog.screens[number]
          on_screen = pinning.remarks_on(screen, remarks.all)
          <Label name={screen.name()} open_count={on_screen.count(remark => remark.is_open())}/>
        }
        :changes => {
          <Icon name={icons.list_checks}/>
          <Label name="Change list" open_count={change_list.open_count}/>
        }
      }
    }
  </tabs.Tabs>
}

fn show(tab: Tab) {
  match tab {
    :screen(number) => viewport.show_screen(number)
    :changes => viewport.show_changes()
  }
}

view Label(name: Str, open_count: Int) {
  "{name} "
  <span class="tally">
    <span class="badge count">"{open_count}"</span>
    <span class="sr-only">" open"</span>
  </span>
}
