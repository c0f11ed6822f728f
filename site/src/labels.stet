// What floats over the wall: the pointer to the worst piece, and the tools for the chosen one.
import icons { Icon }
import ./commands { Tool }
import ./pointer
import ./trial
import ./workshop

pub view Labels() {
  <Accusation/>
  if workshop.selected is some(slot) and workshop.selected_piece is some(piece) {
    knob = pointer.eye.to_page(piece.knob())
    <span class="knob" style.left="{knob.x}px" style.top="{knob.y}px">
      <Icon name={icons.rotate_cw}/>
    </span>
    <PieceTools name={workshop.wall.name_of(slot)}/>
  } else {
    <p class="banner hint">"Drag any piece, or take one from the drawer"</p>
  }
}

view Accusation() {
  slot = trial.book.worst_piece() else return
  piece = workshop.wall.get(slot) else return
  at = pointer.eye.to_page(piece.underside())

  <p class="accusation" style.left="{at.x}px" style.top="{at.y}px">
    "Most go astray here: " <b>{trial.book.blame[slot].with_commas()}</b>
  </p>
}

view PieceTools(name: Str) {
  <div class="banner" role="group" aria-label="The chosen piece">
    <b>{name}</b>
    <Tool command={:turn_left}><Icon name={icons.rotate_ccw}/></Tool>
    <Tool command={:turn_right}><Icon name={icons.rotate_cw}/></Tool>
    <Tool command={:flip}><Icon name={icons.arrow_left_right}/></Tool>
    <Tool command={:shrink}><Icon name={icons.minus}/></Tool>
    <Tool command={:grow}><Icon name={icons.plus}/></Tool>
    <Tool command={:remove}><Icon name={icons.trash}/></Tool>
  </div>
}
