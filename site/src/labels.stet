// What floats over the wall: the pointers to the worst piece and to where marbles stuck, the tools
// for the chosen piece, and word of a blocked bottle.
import icons { Icon }
import ./commands { Tool }
import ./placards { Placard }
import ./pointer
import ./trial
import ./workshop

live accusing: Placard? = if trial.blame.worst_piece() is some(slot) {
  workshop.wall.get(slot).map(piece => Placard.under(piece, pointer.eye))
} else {
  none
}

pub view Labels() {
  <Accusation/>
  <StuckHere/>
  <Blockage/>
  if workshop.selected is some(slot) and workshop.selected_piece is some(piece) {
    knob = pointer.eye.to_page(piece.knob())
    <span class="knob" style.left="{knob.x}px" style.top="{knob.y}px">
      <Icon name={icons.rotate_cw}/>
    </span>
    <PieceTools name={workshop.wall.name_of(slot)}/>
  } else if trial.phase is :playing {
    <p class="banner hint">"Drag any piece, or take one from the drawer"</p>
  }
}

view Accusation() {
  slot = trial.blame.worst_piece() else return
  placard = @accusing else return

  <Label placard={placard} class="accusation">
    "Worst piece: " <b>{trial.blame.describe_share(slot)}</b>
  </Label>
}

view StuckHere() {
  :ended(outcome) = trial.phase else return
  slot = outcome.stickiest_piece() else return
  piece = workshop.wall.get(slot) else return
  placard = if @accusing is some(red) {
    Placard.avoiding(red, piece, pointer.eye)
  } else {
    Placard.under(piece, pointer.eye)
  }

  <Label placard={placard} class="stuck-here">
    <b>{outcome.stuck.by_slot[slot].with_commas()}</b> " stuck here"
  </Label>
}

view Label(placard: Placard, children: view(), ...p) {
  (at, picture) = (placard.at, pointer.eye.canvas)

  <p
    class="label"
    class.adrift={placard.is_adrift}
    class.over={placard.is_over}
    class.final={trial.phase is :ended(_)}
    style.--left="{at.x}px"
    style.--right="{picture.x - at.x}px"
    style.--above="{at.y}px"
    style.--below="{picture.y - at.y}px"
    ...
  >
    children()
  </p>
}

view Blockage() {
  <div role="status">
    if workshop.blocker is some(slot) {
      <p class="banner blockage">"The bottle is blocked by {workshop.wall.name_of(slot)}"</p>
    }
  </div>
}

view PieceTools(name: Str) {
  <div
    class="banner"
    role="group"
    aria-label="The chosen piece"
    on.pointerdown={pointer.press_tools(event)}
  >
    <b>{name}</b>
    <Tool command={:turn_left}><Icon name={icons.rotate_ccw}/></Tool>
    <Tool command={:turn_right}><Icon name={icons.rotate_cw}/></Tool>
    <Tool command={:flip}><Icon name={icons.arrow_left_right}/></Tool>
    <Tool command={:shrink}><Icon name={icons.minus}/></Tool>
    <Tool command={:grow}><Icon name={icons.plus}/></Tool>
    <Tool command={:remove}><Icon name={icons.trash}/></Tool>
  </div>
}
