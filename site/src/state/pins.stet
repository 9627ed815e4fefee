// The pins on the screen that's being looked at, and the one that's being followed.
import ../mockups/catalog
import ../rules/device { Device }
import ../rules/pinning
import ../rules/remark { Remark }
import ./ids
import ./remarks
import ./viewport

// A first visit starts by following a pin, to show what the page is for.
var followed_id: Text? = "sample-1"

pub live on_screen = pinning.remarks_on(viewport.screen, remarks.all)
pub live followed: Remark? = @on_screen.first_where(remark => remark.id == @followed_id)

// There's one for each of the viewport's layouts.
pub live boards = viewport.layouts.map(
  layout => pinning.arrange(viewport.screen, layout, @on_screen, viewport.scale)
)

pub live hidden = @on_screen.filter(remark => is_set_aside(remark))
pub live pinned = @on_screen.filter(remark => not is_set_aside(remark))

fn is_set_aside(remark: Remark) -> Bool { @boards.any(board => board.hidden.has(remark)) }

// Chooses a remark, and scrolls to its card.
pub fn choose(id: Str) {
  @followed_id = id
  if @followed is some(remark) { Window.scroll_into_view(ids.card(remark)) }
}

// Chooses a remark, and scrolls to its pin as well.
pub fn follow(id: Str) {
  choose(id)
  scroll_to_pin()
}

// Goes to a remark's own screen, and follows it there.
pub fn visit(remark: Remark) {
  viewport.show_screen(catalog.screen_number_of(remark.element) else return)
  follow(remark.id)
}

// As the width changes, an element may move a long way down the page.
task keep_pin_in_view {
  run while not viewport.is_comparing
  restart on viewport.layouts

  scroll_to_pin()
}

// A strip may have more hidden pins than it can show at once.
task keep_hidden_pin_in_view {
  restart on @followed?.number, viewport.only_device, viewport.is_listing_changes

  remark = @followed else return
  for device in Device.all { Window.scroll_into_view(ids.tray(remark, device)) }
}

fn scroll_to_pin() {
  remark = @followed else return
  element = viewport.screen.element(remark.element) else panic("the followed remark is on screen")
  layout = viewport.layouts.last_where(it => element.is_shown.on(it.device)) else return
  Window.scroll_into_view(ids.spot(remark, layout.device))
}

pub fn stop_following() { @followed_id = none }
