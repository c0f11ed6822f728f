// The page: the wall, the drawer below it, and the results beside it.
import widgets/dialog
import widgets/shortcuts
import widgets/toasts
import widgets/tooltips
import ./commands
import ./drawer { Drawer }
import ./panel { Panel }
import ./stage { Stage }
import ./trial { Courier, PromptCourier }

with Courier = PromptCourier {}

var listener = shortcuts.Listener()

view Page() {
  <main
    class="dark"
    on.keydown={
      if @listener.press(event, commands.heard) is some(command) { commands.obey(command) }
    }
  >
    <Stage/>
    <Drawer/>
    <Panel/>
    <commands.Help/>
    <dialog.ConfirmDialog/>
    <toasts.ToastList/>
    <tooltips.Tooltips/>
  </main>
}
