// What floats over the wall: the pointer to the worst piece, the tools for the chosen one, and
// word of a blocked bottle.
import icons { Icon }
import shading
import ./bottle
import ./commands { Tool }
import ./pointer
import ./trial
import ./workshop

// In pixels. It's enough for a count in the millions.
const half_label: F32 = 100

pub view Labels() {
  <Accusation/>
  <Blockage/>
  if workshop.selected is some(slot) and workshop.selected_piece is some(piece) {
    knob = pointer.eye.to_page(piece.knob())
    <span class="knob" style.left="{knob.x}px" style.top="{knob.y}px">
      <Icon name={icons.rotate_cw}/>
    </span>
    <PieceTools name={workshop.wall.name_of(slot)}/>
  } else {
    <p class="banner hint">"Drag any piece, or take one from the drawer"</p>
  }
}

view Accusation() {
  slot = trial.book.worst_piece() else return
  piece = workshop.wall.get(slot) else return
  at = pointer.eye.to_page(piece.underside())

  <p class="accusation" style.left="{at.x}px" style.top="{at.y}px" style.--tip="{tip_at(at.x)}%">
    "Most go astray here: " <b>{trial.book.blame[slot].with_commas()}</b>
  </p>
}

// How far along the label its tip is. Near a side of the picture it slides over, to stay in view.
fn tip_at(x: F32) -> F32 {
  short_by = max(half_label - (pointer.eye.canvas.x - x), 0) - max(half_label - x, 0)
  shading.clamp(50 + 50 * short_by / half_label, 8, 94)
}

view Blockage() {
  live blocker = bottle.blocker(workshop.wall)

  <div role="status">
    if @blocker is some(slot) {
      <p class="banner blockage">"The bottle is blocked by {workshop.wall.name_of(slot)}"</p>
    }
  </div>
}

view PieceTools(name: Str) {
  <div class="banner" role="group" aria-label="The chosen piece">
    <b>{name}</b>
    <Tool command={:turn_left}><Icon name={icons.rotate_ccw}/></Tool>
    <Tool command={:turn_right}><Icon name={icons.rotate_cw}/></Tool>
    <Tool command={:flip}><Icon name={icons.arrow_left_right}/></Tool>
    <Tool command={:shrink}><Icon name={icons.minus}/></Tool>
    <Tool command={:grow}><Icon name={icons.plus}/></Tool>
    <Tool command={:remove}><Icon name={icons.trash}/></Tool>
  </div>
}
