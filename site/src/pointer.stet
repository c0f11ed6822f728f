// What a mouse or a finger does on the wall.
import browser
import shading { Vec2, vec2 }
import ./viewpoint { Viewpoint }
import ./workshop

// A press takes hold of a piece from this many pixels away.
const reach_pixels: F32 = 18

pub var eye = Viewpoint {}
pub var is_over_piece = false
var canvas_corner = Vec2.zero()

pub fn measure(canvas: HTMLCanvasElement) {
  box = canvas.get_bounding_client_rect()
  @canvas_corner = vec2(F32(box.left), F32(box.top))
  @eye.canvas = vec2(F32(max(box.width, 1.0)), F32(max(box.height, 1.0)))
}

pub fn wall_point(event: PointerEvent) -> Vec2 {
  @eye.to_wall(vec2(F32(event.client_x), F32(event.client_y)) - @canvas_corner)
}

fn reach() -> F32 { max(reach_pixels / @eye.pixels_per_unit(), 20) }

pub fn press(event: PointerEvent) {
  if event.button != 0 { return }
  if not workshop.grab(wall_point(event), reach()) { workshop.select(none) }
}

pub fn move(event: PointerEvent) {
  @is_over_piece = workshop.wall.piece_near(wall_point(event), reach()) is not none
  workshop.drag_to(wall_point(event))
}

pub fn lift() { workshop.let_go() }
