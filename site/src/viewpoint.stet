// Which part of the wall the canvas shows.
import shading { Camera2d, Vec2, vec2 }
import ./room

const whole_room = vec2(room.width, room.height)
const closest_zoom = 12

// `canvas` is its size in the page's pixels.
pub data Viewpoint { canvas: Vec2 = whole_room, center: Vec2 = whole_room / 2, zoom: F32 = 1 }

pub fn Viewpoint.pixels_per_unit(self) -> F32 {
  min(@canvas.x / room.width, @canvas.y / (room.height + 40)) * @zoom
}

pub fn Viewpoint.to_page(self, point: Vec2) -> Vec2 {
  (point - @center) * @pixels_per_unit() + @canvas / 2
}

pub fn Viewpoint.to_wall(self, pixel: Vec2) -> Vec2 {
  (pixel - @canvas / 2) / @pixels_per_unit() + @center
}

pub fn Viewpoint.camera(self) -> Camera2d {
  Camera2d { top_left: @to_wall(Vec2.zero()), size: @canvas / @pixels_per_unit() }
}

// Zooms by `scale`, and brings what was at the pixel `from` to the pixel `to`, as far as the room's
// edges allow.
pub fn Viewpoint.follow(edit self, from: Vec2, to: Vec2, scale: F32) {
  held = @to_wall(from)
  @zoom = shading.clamp(@zoom * scale, 1, closest_zoom)
  margin = (@camera().size / 2).min(whole_room / 2)
  @center = (@center + held - @to_wall(to)).max(margin).min(whole_room - margin)
}
