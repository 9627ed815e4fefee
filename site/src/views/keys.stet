// The keyboard's shortcuts, and the sheet that lists them.
import widgets/dialog
import widgets/shortcuts { Command }
import ../rules/device { Device }
import ../state/draft
import ../state/history
import ../state/pins
import ../state/pointing
import ../state/viewport

type Action = show(Device) | compare | play | undo | redo | back_out | help

const commands: List<Command<Action>> = [
  Command { id: :show(:phone), label: "Phone", keys: "1" },
  Command { id: :show(:tablet), label: "Tablet", keys: "2" },
  Command { id: :show(:desktop), label: "Desktop", keys: "3" },
  Command { id: :compare, label: "All three", keys: "0" },
  Command { id: :play, label: "Play through every width", keys: "p" },
  Command { id: :undo, label: "Undo", keys: "mod+z" },
  Command { id: :redo, label: "Redo", keys: "mod+shift+z" },
  Command { id: :back_out, label: "Cancel a drag or a remark", keys: "escape" },
  Command { id: :help, label: "Show these shortcuts", keys: "?" },
]

var listener = shortcuts.Listener()
var is_help_open = false

// The change list has no mockup, and so no use for the keys that act on one.
live available =
  commands.filter(command => not viewport.is_listing_changes or command.id is :undo | :redo | :help)

pub fn press(event: KeyEvent) {
  chosen = @listener.press(event, @available) else return
  match chosen {
    :show(device) => viewport.show_device(device)
    :compare => viewport.compare()
    :play => viewport.play_or_stop()
    :undo => history.undo()
    :redo => history.redo()
    :back_out => back_out()
    :help => show_help()
  }
}

fn back_out() {
  if pointing.press is not none {
    pointing.cancel()
  } else if draft.wording is not none {
    draft.cancel()
  } else {
    pins.stop_following()
  }
}

pub fn show_help() { @is_help_open = true }

pub view Help() {
  if @is_help_open {
    <dialog.Dialog aria-label="Keyboard shortcuts" on.close={@is_help_open = false}>
      <h2>"Keyboard shortcuts"</h2>
      <shortcuts.Sheet commands={@available}/>
      <div class="row"><button class="end" on.click={@is_help_open = false}>"Done"</button></div>
    </dialog.Dialog>
  }
}
