// Which screen is being looked at, and how wide.
import ../mockups/catalog
import ../rules/blending { Progress }
import ../rules/device { Device, Width, max_width, min_width }
import ../rules/layout { Layout }
import ../rules/lineup { gap }
import ../rules/pin { Scale }

const glide_ms = 550.0
const sweep_ms = 7000.0
const narrow_window = "(width < 800px)"

pub var is_window_narrow = Window.matches_media(narrow_window)
pub var is_listing_changes = false
pub var screen_number = 0
pub var width: Width = Device.phone.usual_width

// While this is true, the three devices are side by side, and `width` isn't used.
pub var is_comparing = not Window.matches_media(narrow_window)

// How many of the window's pixels the frames have to fit across. The stage measures it.
var room = max_width

var glide_start: Layout? = none
var glide_progress: Progress = 0

pub live screen = catalog.screens[@screen_number]
pub live only_device: Device? = if @is_comparing { none } else { Device.at(@width) }

live settled = Layout(@screen, @width)

live gliding = match @glide_start {
  some(start) => blending.blend(start, @settled, @glide_progress)
  none => @settled
}

pub live layouts: List<Layout> = if @is_comparing {
  Device.all.map(device => Layout(@screen, device.usual_width))
} else {
  [@gliding]
}

pub live full_width = @layouts.sum(layout => layout.width + gap) - gap

// The frames shrink to fit their room, but never grow.
pub live scale = Scale { mockup: @full_width, window: min(@room, @full_width) }

// A stage that's on its way off the page measures 0.
pub fn set_room(pixels: Int) {
  if pixels > 0 { @room = pixels }
}

task watch_window {
  loop {
    await Window.wait_for(["resize"])
    @is_window_narrow = Window.matches_media(narrow_window)
  }
}

pub fn show_screen(number: Int) {
  hold_still()
  @screen_number = number
  @is_listing_changes = false
}

pub fn show_changes() {
  hold_still()
  @is_listing_changes = true
}

pub fn compare() {
  hold_still()
  @is_comparing = true
}

pub fn show_device(device: Device) {
  sweep.stop()
  move_to(device.usual_width, glides: true)
}

pub fn set_width(new_width: Width) {
  sweep.stop()
  move_to(new_width)
}

fn hold_still() {
  sweep.stop()
  glide.stop()
  @glide_start = none
}

pub fn play_or_stop() {
  if sweep.running { sweep.stop() } else { sweep() }
}

// Plays through every width, from the narrowest to the widest.
pub action sweep() {
  restart if running

  start = await Window.next_frame()
  loop {
    share = (await Window.next_frame() - start) / sweep_ms
    reached = F64(min_width) + share * F64(max_width - min_width)
    move_to(reached.to_int_clamped(min_width, max_width))
    if share >= 1.0 { return }
  }
}

// A small change of width needs no easing, but crossing to another device's layout does.
fn move_to(new_width: Width, glides: Bool = false) {
  is_jump = glides or Device.at(new_width) != Device.at(@width)
  if is_jump and not @is_comparing { glide(@gliding) }
  @width = new_width
  @is_comparing = false
}

action glide(from: Layout) {
  restart if running

  if Window.matches_media("(prefers-reduced-motion: reduce)") { return }
  @glide_start = from
  @glide_progress = 0
  start = await Window.next_frame()
  while @glide_progress < blending.finished {
    left = 1.0 - (await Window.next_frame() - start) / glide_ms
    eased = 1.0 - left * left * left
    @glide_progress = (eased * F64(blending.finished)).to_int_clamped(0, blending.finished)
  }

  @glide_start = none
}
