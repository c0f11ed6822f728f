// What a mouse or a finger does on the wall.
import browser
import shading { Vec2, vec2 }
import extra/gestures
import ./trial
import ./viewpoint { Viewpoint }
import ./workshop

// A press takes hold of a piece from this many pixels away.
const reach_pixels: F32 = 18

pub var eye = Viewpoint {}
pub var is_over_piece = false
var canvas_corner = Vec2.zero()
var panning = gestures.Pointers.new()

// `pressing` has every pointer that's down on the picture, and `tapper` is one whose press may yet
// turn out to be a tap or part of a pinch. Until that's known, its piece isn't chosen or moved.
var pressing = gestures.Pointers.new()
var tapper: Int? = none

pub fn measure(canvas: HTMLCanvasElement) {
  box = canvas.get_bounding_client_rect()
  @canvas_corner = vec2(F32(box.left), F32(box.top))
  @eye.canvas = vec2(F32(max(box.width, 1.0)), F32(max(box.height, 1.0)))
}

pub fn wall_point(event: PointerEvent) -> Vec2 {
  @eye.to_wall(vec2(F32(event.client_x), F32(event.client_y)) - @canvas_corner)
}

fn reach() -> F32 { max(reach_pixels / @eye.pixels_per_unit(), 20) }

// Returns whether the pointer has the picture to itself. If it hasn't, that's a pinch, unless a
// drag has begun.
fn land(event: PointerEvent) -> Bool {
  @pressing.press(event)
  if @tapper.take() is some(first) { workshop.let_go(first) }
  if workshop.is_dragging { return false }

  if @pressing.count() > 1 { @panning = copy @pressing }
  @pressing.count() == 1
}

// A finger on the tools that float over the picture may be half of a pinch.
pub fn press_tools(event: PointerEvent) {
  (x, y) = (event.client_x - F64(@canvas_corner.x), event.client_y - F64(@canvas_corner.y))
  if event.touch { _ = land(PointerEvent { ..event, x, y }) }
}

// A press on a piece drags that, and one on the bare wall moves the view.
pub fn press(event: PointerEvent) {
  if event.button != 0 or not land(event) { return }

  // A mouse is steady and can't pinch, so it only waits if its click would drop the marble.
  if event.touch or event.pen or trial.is_dropping { @tapper = event.id }
  if workshop.grab(event.id, wall_point(event), reach()) {
    if @tapper != event.id { workshop.select_held() }
  } else {
    @panning.press(event)
  }
}

pub fn move(event: PointerEvent) {
  @is_over_piece = workshop.wall.piece_near(wall_point(event), reach()) is not none
  if @pressing.move(event) is not none and @tapper == event.id {
    @tapper = none
    workshop.select_held()
  }

  if @tapper != event.id { workshop.drag_to(event.id, wall_point(event)) }
  if @panning.move(event) is some(motion) { follow(motion) }
}

pub fn lift(event: PointerEvent) {
  is_tap = @pressing.lift(event) and @tapper == event.id
  is_drop = is_tap and trial.is_dropping
  if is_tap { workshop.select_held() }
  if @panning.lift(event) or is_drop { workshop.select(none) }
  if is_drop { trial.drop_at(wall_point(event)) }
  cancel(event)
}

pub fn cancel(event: PointerEvent) {
  if @tapper == event.id { @tapper = none }
  @pressing.cancel(event)
  @panning.cancel(event)
  workshop.let_go(event.id)
}

pub fn wheel(event: PointerEvent) {
  event.prevent_default()
  follow(gestures.wheel(event, always_zooms: true))
}

pub fn zoom(scale: F32) { @eye.follow(@eye.canvas / 2, @eye.canvas / 2, scale) }

// Moves the view by a quarter of the picture.
pub fn look(toward: Vec2) { @eye.follow(@eye.canvas * toward / 4, Vec2.zero(), 1) }

fn follow(motion: gestures.Motion) {
  to = vec2(F32(motion.x), F32(motion.y))
  @eye.follow(to - vec2(F32(motion.dx), F32(motion.dy)), to, F32(motion.scale))
}
