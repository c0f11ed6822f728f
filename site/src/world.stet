// The kitchen wall and everything on it, drawn from back to front.
import browser
import gpu
import graphics { Frame, RenderPass, Texture }
import shading { Camera2d, Vec2, vec2 }
import ./art/kitchen
import ./art/utensils
import ./fittings { Fitting }
import ./layout { Layout }

// Everything stands about the same distance from the wall, so its shadow falls this far from it.
const shadow_offset = vec2(5, 9)

pub type World { fittings: gpu.Buffer<Fitting> }

pub fn World.new(wall: Layout) -> World {
  World { fittings: gpu.Buffer.of(fittings.for_layout(wall)) }
}

pub fn World.draw(self, canvas: HTMLCanvasElement, camera: Camera2d) {
  var frame = Frame.new(canvas)
  pixel = camera.size.y / F32(frame.height)
  things = frame.render_to_texture(frame.width, frame.height, shading.transparent, (edit pass) => {
    pass.camera = camera
    @draw_pieces(edit pass, pixel)
  })

  frame.render_to_screen(shading.black, (edit pass) => {
    pass.camera = camera
    pass.fill(here => {
      wall = kitchen.wall(here.position_2d(), pixel) * (1 - 0.62 * shadow(things, here.uv, camera))
      thing = things.load(here.column(), here.row())
      thing.rgb() + wall * (1 - thing.a)
    })
  })
}

fn World.draw_pieces(self, edit pass: RenderPass, pixel: F32) {
  pass.draw_quads(
    @fittings,
    :premultiplied,
    fitting => utensils.quad(fitting, fitting.home),
    (here, fitting) => utensils.color_at(fitting, fitting.home, here.position_2d(), pixel),
  )
}

fn shadow(things: Texture, uv: Vec2, camera: Camera2d) -> F32 {
  var sum: F32 = 0
  for blur in [vec2(-2.5, -1), vec2(1, -2.5), vec2(2.5, 1), vec2(-1, 2.5)] {
    sum += things.sample(uv - (shadow_offset + blur) / camera.size).a
  }

  sum / 4
}
