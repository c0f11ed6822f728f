// The canvas, which runs the world and draws it.
import browser
import gpu
import graphics
import widgets/toasts
import ./labels { Labels }
import ./ledger
import ./pointer
import ./trial
import ./workshop
import ./world { World }

const ticks_per_ms = 0.48
const most_ticks_per_frame = 16.5
const ms_between_tallies = 250.0

var screen: HTMLCanvasElement? = none
pub var has_gpu: Bool? = none

// A browser may take its GPU away, as after a long sleep, and then have none for a while.
task find_gpu {
  loop {
    @has_gpu = await gpu.start()
    if @has_gpu == true {
      await gpu.lost()
      @has_gpu = none
      trial.call_off()
    }

    await sleep(2s)
  }
}

// There are no frames while the GPU is away, and the old blame mustn't point at new pieces then.
task forget_old_run {
  restart on workshop.wall

  trial.call_off()
  trial.clear_results()
}

// Only a piece that's on the wall is ever blamed by name.
tested claim every slot in 0..ledger.most_pieces {
  trial.blame.spills.by_slot[slot] == 0 or workshop.wall.slots[slot] is not none
}

task play {
  run while @has_gpu == true and @screen is some(canvas)
  restart on trial.attempt

  trial.clear_results()

  // A drop that was meant for the last bag, or made while the GPU was away, mustn't happen now.
  _ = trial.take_drops()
  is_test = trial.phase is :testing(_)
  var kitchen = World(workshop.wall, trial.bag, trial.material, is_test)
  var last_frame = await Window.next_frame(), unspent = 0.5
  var last_tally = last_frame
  loop {
    now = await Window.next_frame()

    // A slow GPU makes the world run slowly, and doesn't fall ever further behind.
    unspent = min(unspent + (now - last_frame) * ticks_per_ms * trial.pace, most_ticks_per_frame)
    last_frame = now

    // A test keeps its wall, and its shut tray.
    if not is_test { catch_up(edit kitchen) }
    for point in trial.take_drops() {
      dropped = await kitchen.run.drop_at(point).read()
      if not dropped[0] { toasts.show("There's no room for the marble there") }
    }

    while unspent >= 1.0 {
      if trial.allows_tick(kitchen.run.time) { kitchen.tick() }
      unspent -= 1.0
    }

    if now - last_tally >= ms_between_tallies {
      trial.record(kitchen.run.take_tally())
      last_tally = now
    }

    show(kitchen, canvas)

    // Calling the test off restarts this task, so an outcome that's on its way back is dropped.
    if trial.is_test_over {
      trial.end_test(await kitchen.run.read_outcome() else panic("the whole bag has been poured"))
    }
  }
}

// The old run's spills say nothing about a changed one, so the count starts again.
fn catch_up(edit kitchen: World) {
  kitchen.run.is_tray_open = trial.is_tray_open
  if kitchen.run.hung == workshop.wall { return }

  kitchen.run.rearrange(workshop.wall, can_glide: not trial.is_paused)
  _ = kitchen.run.take_tally()
  trial.clear_results()
}

fn show(kitchen: World, canvas: HTMLCanvasElement) {
  graphics.resize_to_display(canvas)
  pointer.measure(canvas)
  kitchen.draw(canvas, pointer.eye.camera(), trial.blame.worst_piece(), workshop.selected)
}

pub view Stage() {
  // These hear of the pointers that land on the tools, as well as those on the canvas.
  <div
    class="stage"
    on.pointermove={pointer.move(event)}
    on.pointerup={pointer.lift(event)}
    on.pointercancel={pointer.cancel(event)}
  >
    <canvas
      role="img"
      aria-label="A marble run on a kitchen wall, with a lift on the left and a spill tray below"
      class.over-piece={pointer.is_over_piece}
      class.dropping={trial.is_dropping}
      class.dragging={workshop.is_holding}
      on.mount={@screen = element}
      on.pointerdown={pointer.press(event)}
      // With this, a drag is followed beyond the canvas's edges.
      on.pointermove={}
      on.wheel={pointer.wheel(event)}
      // A browser would follow a tap with a click, on whatever is under the finger by then.
      on.touchend={event.prevent_default()}
    ></canvas>
    <Labels/>
    if @has_gpu == false { <p class="alert">"This page needs WebGPU."</p> }
  </div>
}
