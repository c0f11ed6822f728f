// The page: the wall, the drawer below it, and the results beside it.
import widgets/dialog
import widgets/shortcuts
import widgets/toasts
import widgets/tooltips
import ./album { Album }
import ./commands
import ./drawer { Drawer }
import ./panel { Panel }
import ./stage { Stage }
import ./trial { Courier, PromptCourier }

with Courier = PromptCourier {}

var listener = shortcuts.Listener()

// A menu keeps most keys to itself, but lets some through, such as Backspace and Undo's.
fn is_popup_open() -> Bool { not Window.find("[role=menu], dialog[open]", "").is_empty() }

view Page() {
  <main
    class="dark"
    on.keydown={
      if is_popup_open() { return }
      if @listener.press(event, commands.heard) is some(command) { commands.obey(command) }
    }
  >
    <Stage/>
    <Drawer/>
    <Panel/>
    <Album/>
    <commands.Help/>
    <dialog.ConfirmDialog/>
    <toasts.ToastList/>
    <tooltips.Tooltips/>
  </main>
}
