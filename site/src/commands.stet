// What the buttons and the keys do. One table feeds both, and the help sheet too.
import shading { vec2 }
import widgets/dialog
import widgets/shortcuts
import ./pieces { Piece }
import ./pointer
import ./trial
import ./workshop

pub table Command | label: Str              | keys: Str {
  next_piece      | "Choose the next piece" | "n"
  left            | "Nudge left"            | "left"
  right           | "Nudge right"           | "right"
  up              | "Nudge up"              | "up"
  down            | "Nudge down"            | "down"
  turn_left       | "Turn left"             | "q"
  turn_right      | "Turn right"            | "e"
  flip            | "Flip"                  | "f"
  shrink          | "Smaller"               | "s"
  grow            | "Larger"                | "l"
  remove          | "Take down"             | "backspace"
  undo            | "Undo"                  | "mod+z"
  redo            | "Redo"                  | "mod+shift+z"
  pause           | "Pause"                 | "p"
  slow_motion     | "Slow motion"           | "m"
  drop            | "Drop the marble"       | "d"
  help            | "Help"                  | "?"
  zoom_in         | "Zoom in"               | "plus"
  zoom_out        | "Zoom out"              | "-"
  look_left       | "Look left"             | "shift+left"
  look_right      | "Look right"            | "shift+right"
  look_up         | "Look up"               | "shift+up"
  look_down       | "Look down"             | "shift+down"
}

const listed = Command.all.map(id => shortcuts.Command { id, label: id.label, keys: id.keys })

// On many keyboards + is typed with Shift, and a listener takes that for another shortcut.
pub const heard =
  listed + [shortcuts.Command { id: Command.zoom_in, label: "Zoom in", keys: "shift+plus" }]

var shows_help = false

pub fn obey(command: Command) {
  match command {
    :next_piece => workshop.select_next()
    :remove => workshop.replace_selected(none)
    :undo => workshop.go_back()
    :redo => workshop.go_forward()
    :pause => trial.toggle_pause()
    :slow_motion => trial.toggle_slow_motion()
    :drop => trial.toggle_dropping()
    :help => @shows_help = true
    :zoom_in => pointer.zoom(2)
    :zoom_out => pointer.zoom(0.5)
    :look_left => pointer.look(vec2(-1, 0))
    :look_right => pointer.look(vec2(1, 0))
    :look_up => pointer.look(vec2(0, -1))
    :look_down => pointer.look(vec2(0, 1))
    else => workshop.replace_selected(adjusted(workshop.selected_piece else return, command))
  }
}

fn adjusted(piece: Piece, command: Command) -> Piece {
  match command {
    :left => piece.moved_by(vec2(-3, 0))
    :right => piece.moved_by(vec2(3, 0))
    :up => piece.moved_by(vec2(0, -3))
    :down => piece.moved_by(vec2(0, 3))
    :turn_left => piece.turned(-2)
    :turn_right => piece.turned(2)
    :flip => piece.flipped()
    :shrink => piece.resized(-10)
    :grow => piece.resized(10)
    else => piece
  }
}

pub view Tool(command: Command, children: view(), ...button) {
  <button
    class="icon ghost"
    aria-label={command.label}
    data-tip={command.label}
    on.click={obey(command)}
    ...
  >
    children()
  </button>
}

pub view Help() {
  if not @shows_help { return }
  <dialog.Dialog aria-label="How to play" on.close={@shows_help = false}>
    // The button takes the focus, so at the foot it would open a long sheet scrolled to its end.
    <header class="row">
      <h2>"How to play"</h2>
      <button class="primary end" on.click={@shows_help = false}>"Close"</button>
    </header>
    <p>"Get the marbles from the bottle to the checkered chute, and then try a bigger bag."</p>
    <p>
      "Drag a piece to move it, or its knob to turn it. Move it gently and it pushes marbles along. "
      "Snatch it, and it comes off the wall. Any change but a gentle one sends the marbles in its "
      "way back to the lift. Tap a piece for its tools, and scroll or pinch anywhere to zoom in. A "
      "tap or a pinch never changes the wall."
    </p>
    <p>
      "No marble passes through a piece. A loop's ring only lets them in and out along its straight "
      "rim, and a piece that swings up into the bottle catches them as they're poured."
    </p>
    <p>
      "To try one part of the run, pour 1 marble and turn on “Drop the marble”. Then click or tap "
      "wherever it fits, and it's let go there. It can't be dropped during a test."
    </p>
    <p>
      "“Test this run” gives each marble in the bag one go. It ends when they're all home or spilled, "
      "or after 15 seconds in which nothing new happens, and any that are left are stuck. An edit "
      "calls it off."
    </p>
    <p>
      "Score is the percentage that got home, and Ride is their mean time from spout to lift. Points "
      "are Score times Ride, so build a long run that loses few marbles. The scorebook keeps 30 tests, "
      "and can bring back their walls. When it's full, a new test pushes out the oldest, and the result "
      "says which. The best for each bag and material is never pushed out, and nor is one that you've "
      "renamed."
    </p>
    <shortcuts.Sheet commands={listed}/>
  </dialog.Dialog>
}
