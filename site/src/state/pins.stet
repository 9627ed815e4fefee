// The pins on the screen that's being looked at, and the one that's being followed.
import ../rules/pinning
import ../rules/remark { Remark }
import ./remarks
import ./viewport

// A first visit starts by following a pin, to show what the page is for.
var followed_id: Text? = "sample-1"

pub live on_screen = pinning.remarks_on(viewport.screen, remarks.all)
pub live followed: Remark? = @on_screen.first_where(remark => remark.id == @followed_id)

// Side by side, the mockups shrink and the pins don't, so each pin covers more of a mockup.
live spacing = if viewport.is_comparing { 56 } else { 32 }

// There's one for each of the viewport's layouts.
pub live boards =
  viewport.layouts.map(layout => pinning.arrange(viewport.screen, layout, @on_screen, @spacing))

pub fn follow(id: Str) { @followed_id = id }

pub fn stop_following() { @followed_id = none }
