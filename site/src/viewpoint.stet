// Which part of the wall the canvas shows.
import shading { Camera2d, Vec2, vec2 }
import ./room

const whole_room = vec2(room.width, room.height)

// `canvas` is its size in the page's pixels.
pub data Viewpoint { canvas: Vec2 = whole_room, center: Vec2 = whole_room / 2 }

pub fn Viewpoint.pixels_per_unit(self) -> F32 {
  min(@canvas.x / room.width, @canvas.y / (room.height + 40))
}

pub fn Viewpoint.to_page(self, point: Vec2) -> Vec2 {
  (point - @center) * @pixels_per_unit() + @canvas / 2
}

pub fn Viewpoint.to_wall(self, pixel: Vec2) -> Vec2 {
  (pixel - @canvas / 2) / @pixels_per_unit() + @center
}

pub fn Viewpoint.camera(self) -> Camera2d {
  Camera2d { top_left: @to_wall(Vec2.zero()), size: @canvas / @pixels_per_unit() }
}
