// What floats over the wall: the pointer to the worst piece, the tools for the chosen one, and
// word of a blocked bottle.
import icons { Icon }
import shading { vec2 }
import ./commands { Tool }
import ./pointer
import ./trial
import ./workshop

// In pixels. The label's tip stays this far inside the picture, so that it isn't cut off.
const half_tip: F32 = 7

pub view Labels() {
  <Accusation/>
  <Blockage/>
  if workshop.selected is some(slot) and workshop.selected_piece is some(piece) {
    knob = pointer.eye.to_page(piece.knob())
    <span class="knob" style.left="{knob.x}px" style.top="{knob.y}px">
      <Icon name={icons.rotate_cw}/>
    </span>
    <PieceTools name={workshop.wall.name_of(slot)}/>
  } else if trial.phase is :playing {
    <p class="banner hint">"Drag any piece, or take one from the drawer"</p>
  }
}

view Accusation() {
  slot = trial.book.worst_piece() else return
  piece = workshop.wall.get(slot) else return
  (target, picture) = (pointer.eye.to_page(piece.underside()), pointer.eye.canvas)
  at = target.max(vec2(half_tip, 0)).min(picture - vec2(half_tip, 0))

  // If the piece is out of view, the label waits at the nearest edge, with no tip.
  <p
    class="accusation"
    class.adrift={(at - target).length() > half_tip}
    style.--left="{at.x}px"
    style.--right="{picture.x - at.x}px"
    style.--above="{at.y}px"
    style.--below="{picture.y - at.y}px"
  >
    "Worst piece: " <b>{trial.book.describe_share(slot)}</b>
  </p>
}

view Blockage() {
  <div role="status">
    if workshop.blocker is some(slot) {
      <p class="banner blockage">"The bottle is blocked by {workshop.wall.name_of(slot)}"</p>
    }
  </div>
}

view PieceTools(name: Str) {
  <div class="banner" role="group" aria-label="The chosen piece">
    <b>{name}</b>
    <Tool command={:turn_left}><Icon name={icons.rotate_ccw}/></Tool>
    <Tool command={:turn_right}><Icon name={icons.rotate_cw}/></Tool>
    <Tool command={:flip}><Icon name={icons.arrow_left_right}/></Tool>
    <Tool command={:shrink}><Icon name={icons.minus}/></Tool>
    <Tool command={:grow}><Icon name={icons.plus}/></Tool>
    <Tool command={:remove}><Icon name={icons.trash}/></Tool>
  </div>
}
