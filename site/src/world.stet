// The kitchen wall and everything on it, drawn from back to front.
import browser
import gpu
import graphics { Frame, RenderPass, Texture }
import shading { Camera2d, Quad, Rgb, Vec2, vec2 }
import ./art/balls
import ./art/kitchen
import ./art/light { over }
import ./art/machine
import ./art/utensils
import ./bags { Bag, Material }
import ./layout { Layout }
import ./ledger { Slot }
import ./simulation { Simulation }
import ./trails { Trails }

// Everything stands about the same distance from the wall, so its shadow falls this far from it.
const shadow_offset = vec2(5, 9)

const blame_color = shading.rgb(1, 0.04, 0.02)
const choice_color = shading.rgb(1, 0.8, 0.4)

pub type World {
  pub run: Simulation,
  chalk: Trails,
  parts: gpu.Buffer<machine.Part>,
  slots: gpu.Buffer<Slot>,
}

pub fn World.new(wall: Layout, bag: Bag, material: Material?, is_test: Bool) -> World {
  World {
    run: Simulation(wall, bag, material, is_test: is_test),
    chalk: Trails(),
    parts: gpu.Buffer.of(machine.Part.all),
    slots: gpu.Buffer.of(List.filled_by(ledger.most_pieces, slot => Slot(slot))),
  }
}

pub fn World.tick(edit self) {
  @run.tick()
  if @run.time.ticks_left == 0 { @chalk.mark(@run.bodies, @run.bag, @run.time.steps) }
}

pub fn World.draw(self, canvas: HTMLCanvasElement, camera: Camera2d, worst: Slot?, chosen: Slot?) {
  var frame = Frame.new(canvas)
  pixel = camera.size.y / F32(frame.height)
  things = frame.render_to_texture(frame.width, frame.height, shading.transparent, (edit pass) => {
    pass.camera = camera
    @draw_back(edit pass, pixel)
    @draw_marbles(edit pass, pixel)
    @draw_front(edit pass, pixel)
  })

  frame.render_to_screen(shading.black, (edit pass) => {
    pass.camera = camera
    pass.fill(here => {
      at = here.position_2d()
      wall = over(@chalk.color_at(at), kitchen.wall(at, pixel).opaque())
      over(
        things.load(here.column(), here.row()),
        wall * (1 - 0.62 * shadow(things, here.uv, camera)),
      ).rgb()
    })

    if worst is some(slot) { @outline(edit pass, slot, blame_color) }
    if chosen is some(slot) { @outline(edit pass, slot, choice_color) }
  })
}

fn World.draw_back(self, edit pass: RenderPass, pixel: F32) {
  time = @run.time
  rig = @run.rig
  pass.draw_quads(
    @parts,
    :premultiplied,
    machine.quad,
    (here, part) => machine.behind_marbles(part, here.position_2d(), pixel, time),
  )
  pass.draw_quads(
    @slots,
    :premultiplied,
    slot => utensils.quad(rig.fitting(slot), rig.pose(slot)),
    (here, slot) => {
      color = utensils.color_at(rig.fitting(slot), rig.pose(slot), here.position_2d(), pixel)
      if rig.mounts.items()[slot].is_on_wall() { color } else { color * 0.5 }
    },
  )
}

fn World.draw_marbles(self, edit pass: RenderPass, pixel: F32) {
  (bag, timetable, time) = (@run.bag, @run.timetable, @run.time)
  extent = bag.radius + pixel / 2
  pass.draw_quads(
    @run.bodies,
    :premultiplied,
    body => {
      is_riding = body.marble.place == :lift
      Quad.square(
        if is_riding {
          machine.rider_position(body, bag, timetable, time)
        } else {
          body.position()
        },
        extent,
      )
    },
    (here, body) => balls.color_at(
      body,
      (here.uv * 2 - 1) * (extent / bag.radius),
      pixel / bag.radius,
    ),
  )
}

fn World.draw_front(self, edit pass: RenderPass, pixel: F32) {
  (time, is_tray_open) = (@run.time, @run.is_tray_open)
  rig = @run.rig
  pass.draw_quads(
    @parts,
    :premultiplied,
    machine.quad,
    (here, part) => machine.before_marbles(part, here.position_2d(), pixel, time, is_tray_open),
  )
  pass.draw_quads(
    @slots,
    :premultiplied,
    slot => utensils.quad(rig.fitting(slot), rig.pose(slot)),
    (here, slot) => utensils.front_color_at(
      rig.fitting(slot),
      rig.pose(slot),
      here.position_2d(),
      pixel,
    ),
  )
}

fn World.outline(self, edit pass: RenderPass, slot: Slot, color: Rgb) {
  rig = @run.rig
  pass.draw_quads(
    gpu.Buffer.of([color]),
    :add,
    _ => utensils.quad(rig.fitting(slot), rig.pose(slot)),
    (here, glow) => glow.with_alpha(
      utensils.halo(rig.fitting(slot), rig.pose(slot), here.position_2d())
    ),
  )
}

fn shadow(things: Texture, uv: Vec2, camera: Camera2d) -> F32 {
  var sum: F32 = 0
  for blur in [vec2(-2.5, -1), vec2(1, -2.5), vec2(2.5, 1), vec2(-1, 2.5)] {
    sum += things.sample(uv - (shadow_offset + blur) / camera.size).a
  }

  sum / 4
}
