// The canvas, which runs the world and draws it, and the labels that float over it.
import browser
import gpu
import graphics
import shading { vec2 }
import ./trial
import ./viewpoint { Viewpoint }
import ./workshop
import ./world { World }

const steps_per_ms = 0.06
const ms_between_tallies = 250.0

var screen: HTMLCanvasElement? = none
var has_gpu: Bool? = none
var eye = Viewpoint {}

// A browser may take its GPU away, as after a long sleep, and then have none for a while.
task find_gpu {
  loop {
    @has_gpu = await gpu.start()
    if @has_gpu == true {
      await gpu.lost()
      @has_gpu = none
    }

    await sleep(2s)
  }
}

task play {
  run while @has_gpu == true and @screen is some(canvas)
  restart on trial.attempt

  trial.clear_results()
  var kitchen = World(workshop.wall, trial.bag, trial.material)
  var last_frame = await Window.next_frame(), unspent = 0.25
  var last_tally = last_frame
  loop {
    now = await Window.next_frame()

    // A slow GPU makes the world run slowly, and doesn't fall ever further behind.
    unspent = min(unspent + (now - last_frame) * steps_per_ms, 2.25)
    last_frame = now
    kitchen.run.is_tray_open = trial.is_tray_open
    while unspent >= 1.0 {
      kitchen.step()
      unspent -= 1.0
    }

    if now - last_tally >= ms_between_tallies {
      trial.record(kitchen.run.take_tally())
      last_tally = now
    }

    show(kitchen, canvas)
  }
}

fn show(kitchen: World, canvas: HTMLCanvasElement) {
  graphics.resize_to_display(canvas)
  @eye.canvas = vec2(F32(max(canvas.client_width, 1)), F32(max(canvas.client_height, 1)))
  kitchen.draw(canvas, @eye.camera(), trial.book.worst_piece())
}

pub view Stage() {
  <div class="stage">
    <canvas
      role="img"
      aria-label="A marble run on a kitchen wall, with a lift on the left and a spill tray below"
      on.mount={@screen = element}
    ></canvas>
    <Accusation/>
    if @has_gpu == false { <p class="alert">"This page needs WebGPU."</p> }
  </div>
}

view Accusation() {
  slot = trial.book.worst_piece() else return
  piece = workshop.wall.get(slot) else return
  at = @eye.to_page(piece.underside())

  <p class="accusation" style.left="{at.x}px" style.top="{at.y}px">
    "Most go astray here: " <b>{trial.book.blame[slot].with_commas()}</b>
  </p>
}
