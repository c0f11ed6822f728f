// What a mouse or a finger does on the wall.
import browser
import shading { Vec2, vec2 }
import extra/gestures
import ./trial
import ./viewpoint { Viewpoint }
import ./workshop

// A press takes hold of a piece from this many pixels away.
const reach_pixels: F32 = 18

pub var eye = Viewpoint {}
pub var is_over_piece = false
var canvas_corner = Vec2.zero()
var panning = gestures.Pointers.new()

// `pressing` has every pointer that's down on the picture, and `dropper` is the one that will drop
// the marble if its press turns out to be a tap. Until that's known, its piece isn't chosen or
// moved.
var pressing = gestures.Pointers.new()
var dropper: Int? = none

pub fn measure(canvas: HTMLCanvasElement) {
  box = canvas.get_bounding_client_rect()
  @canvas_corner = vec2(F32(box.left), F32(box.top))
  @eye.canvas = vec2(F32(max(box.width, 1.0)), F32(max(box.height, 1.0)))
}

pub fn wall_point(event: PointerEvent) -> Vec2 {
  @eye.to_wall(vec2(F32(event.client_x), F32(event.client_y)) - @canvas_corner)
}

fn reach() -> F32 { max(reach_pixels / @eye.pixels_per_unit(), 20) }

// A press on a piece drags that, and one on the bare wall moves the view.
pub fn press(event: PointerEvent) {
  if event.button != 0 { return }
  @pressing.press(event)
  if workshop.is_dragging { return }

  if trial.is_dropping and @pressing.count() == 1 { @dropper = event.id }
  if @panning.count() == 0 and workshop.grab(event.id, wall_point(event), reach()) {
    if @dropper != event.id { workshop.select_held() }
  } else {
    @panning.press(event)
  }
}

pub fn move(event: PointerEvent) {
  @is_over_piece = workshop.wall.piece_near(wall_point(event), reach()) is not none
  if @pressing.move(event) is not none and @dropper == event.id {
    @dropper = none
    workshop.select_held()
  }

  if @dropper != event.id { workshop.drag_to(event.id, wall_point(event)) }
  if @panning.move(event) is some(motion) { follow(motion) }
}

pub fn lift(event: PointerEvent) {
  is_drop = @pressing.lift(event) and @dropper == event.id and trial.is_dropping
  if @panning.lift(event) or is_drop { workshop.select(none) }
  if is_drop { trial.drop_at(wall_point(event)) }
  cancel(event)
}

pub fn cancel(event: PointerEvent) {
  if @dropper == event.id { @dropper = none }
  @pressing.cancel(event)
  @panning.cancel(event)
  workshop.let_go(event.id)
}

pub fn wheel(event: PointerEvent) {
  event.prevent_default()
  follow(gestures.wheel(event, always_zooms: true))
}

pub fn zoom(scale: F32) { @eye.follow(@eye.canvas / 2, @eye.canvas / 2, scale) }

// Moves the view by a quarter of the picture.
pub fn look(toward: Vec2) { @eye.follow(@eye.canvas * toward / 4, Vec2.zero(), 1) }

fn follow(motion: gestures.Motion) {
  to = vec2(F32(motion.x), F32(motion.y))
  @eye.follow(to - vec2(F32(motion.dx), F32(motion.dy)), to, F32(motion.scale))
}
