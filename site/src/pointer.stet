// What a mouse or a finger does on the wall.
import browser
import shading { Vec2, vec2 }
import extra/gestures { Pointers }
import ./trial
import ./viewpoint { Viewpoint }
import ./workshop

// A press takes hold of a piece from this many pixels away.
const reach_pixels: F32 = 18

// `hand` is the pointer's id.
data Press { hand: Int, is_on_piece: Bool }

// What the pointers on the picture are doing.
type Gesture =
  // There are none, or they do nothing until another lands and makes a pinch.
  | idle
  // It may yet be a tap, a drag, a pan or half of a pinch, so its piece isn't chosen or moved.
  | undecided(Press)
  | drag(hand: Int)
  // These move the view. They leave out any that lands while a piece is dragged from the drawer.
  | pan(Pointers)
  | pinch(Pointers)

pub var eye = Viewpoint {}
pub var is_over_piece = false
var canvas_corner = Vec2.zero()
var gesture = Gesture.idle

// Every pointer that's down on the picture, whether or not it's part of the gesture.
var pointers = Pointers.new()

pub fn measure(canvas: HTMLCanvasElement) {
  box = canvas.get_bounding_client_rect()
  @canvas_corner = vec2(F32(box.left), F32(box.top))
  @eye.canvas = vec2(F32(max(box.width, 1.0)), F32(max(box.height, 1.0)))
}

pub fn wall_point(event: PointerEvent) -> Vec2 {
  @eye.to_wall(vec2(F32(event.client_x), F32(event.client_y)) - @canvas_corner)
}

fn reach() -> F32 { max(reach_pixels / @eye.pixels_per_unit(), 20) }

pub fn press(event: PointerEvent) {
  if event.button != 0 { return }
  add_pointer(event)
  if @pointers.count() > 1 or workshop.is_holding { return }

  is_on_piece = workshop.grab(event.id, wall_point(event), reach())
  begun = Press { hand: event.id, is_on_piece }

  // A mouse is steady and can't pinch, so it only waits if its click would drop the marble.
  if event.touch or event.pen or trial.is_dropping {
    @gesture = :undecided(begun)
  } else {
    drag_or_pan(begun)
  }
}

// A finger on the tools that float over the picture may be half of a pinch.
pub fn press_tools(event: PointerEvent) {
  if not event.touch { return }

  // This event is measured from the tools' corner, but its moves and the other finger's are from
  // the canvas's. Left as it is, the finger would seem to leap as soon as it moved.
  (x, y) = (event.client_x - F64(@canvas_corner.x), event.client_y - F64(@canvas_corner.y))
  add_pointer(PointerEvent { ..event, x, y })
}

// A pointer makes a pinch with any that are down already, unless a piece is being dragged.
fn add_pointer(event: PointerEvent) {
  if @gesture is :undecided(first) { rule_out_tap_and_drag(copy first) }
  @pointers.press(event)
  if @pointers.count() > 1 and not workshop.is_holding { @gesture = :pinch(copy @pointers) }
}

fn rule_out_tap_and_drag(first: Press) {
  workshop.let_go(first.hand)
  @gesture = if first.is_on_piece { :idle } else { :pan(copy @pointers) }
}

// A press on a piece chooses that and drags it, and one on the bare wall moves the view.
fn drag_or_pan(decided: Press) {
  workshop.select_held()
  @gesture = if decided.is_on_piece { :drag(decided.hand) } else { :pan(copy @pointers) }
}

pub fn move(event: PointerEvent) {
  @is_over_piece = workshop.wall.piece_near(wall_point(event), reach()) is not none

  // There's no motion until a pointer has strayed too far for a tap.
  motion = @pointers.move(event)
  match edit @gesture {
    :idle => {}
    :undecided(waiting) => if motion is some(strayed) { stray(copy waiting, event, strayed) }
    :drag(_) => workshop.drag_to(event.id, wall_point(event))
    :pan(movers) | :pinch(movers) => if movers.move(event) is some(moved) { follow(moved) }
  }
}

fn stray(decided: Press, event: PointerEvent, motion: gestures.Motion) {
  drag_or_pan(decided)
  if decided.is_on_piece { workshop.drag_to(event.id, wall_point(event)) } else { follow(motion) }
}

pub fn lift(event: PointerEvent) {
  is_tap = @pointers.lift(event)
  match edit @gesture {
    :undecided(waiting) => if is_tap { tap(waiting.is_on_piece, wall_point(event)) }
    // A pan that went nowhere was a click on the bare wall.
    :pan(movers) => if movers.lift(event) { workshop.select(none) }
    :idle | :drag(_) | :pinch(_) => {}
  }

  cancel(event)
}

fn tap(is_on_piece: Bool, point: Vec2) {
  if is_on_piece and not trial.is_dropping { workshop.select_held() } else { workshop.select(none) }
  if trial.is_dropping { trial.drop_at(point) }
}

// Forgets a pointer. The gesture ends with the last of its own.
pub fn cancel(event: PointerEvent) {
  @pointers.cancel(event)
  workshop.let_go(event.id)
  has_ended = match edit @gesture {
    :idle => false
    :undecided(Press { hand, .. }) | :drag(hand) => hand == event.id
    :pan(movers) | :pinch(movers) => {
      movers.cancel(event)
      movers.count() == 0
    }
  }

  if has_ended { @gesture = :idle }
}

pub fn wheel(event: PointerEvent) {
  event.prevent_default()
  follow(gestures.wheel(event, always_zooms: true))
}

pub fn zoom(scale: F32) { @eye.follow(@eye.canvas / 2, @eye.canvas / 2, scale) }

// Moves the view by a quarter of the picture.
pub fn look(toward: Vec2) { @eye.follow(@eye.canvas * toward / 4, Vec2.zero(), 1) }

fn follow(motion: gestures.Motion) {
  to = vec2(F32(motion.x), F32(motion.y))
  @eye.follow(to - vec2(F32(motion.dx), F32(motion.dy)), to, F32(motion.scale))
}
