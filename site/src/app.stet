// The page, which draws the world on each frame.
import browser
import gpu
import graphics
import shading { Camera2d, vec2 }
import ./room
import ./runs
import ./world { World }

var screen: HTMLCanvasElement? = none
var has_gpu: Bool? = none

// A browser may take its GPU away, as after a long sleep, and then have none for a while.
task find_gpu {
  loop {
    @has_gpu = await gpu.start()
    if @has_gpu == true {
      await gpu.lost()
      @has_gpu = none
    }

    await sleep(2s)
  }
}

task play {
  run while @has_gpu == true and @screen is some(canvas)

  var world = World(runs.Run.grand_tour.layout(), :jar, none)
  var last_frame = await Window.next_frame(), unspent = 0.25
  loop {
    now = await Window.next_frame()

    // A hidden tab gets no frames, so the gap is limited.
    unspent = min(unspent + (now - last_frame) * 0.06, 3.25)
    last_frame = now
    while unspent >= 1.0 {
      world.step()
      unspent -= 1.0
    }

    graphics.resize_to_display(canvas)
    size = vec2(F32(canvas.width) / F32(max(canvas.height, 1)), 1) * (room.height + 40)
    world.draw(canvas, Camera2d { top_left: (vec2(room.width, room.height) - size) / 2, size })
  }
}

view Page() {
  <main>
    <canvas
      role="img"
      aria-label="A marble run on a kitchen wall"
      on.mount={@screen = element}
    ></canvas>
    if @has_gpu == false { <p>"This page needs WebGPU."</p> }
  </main>
}
