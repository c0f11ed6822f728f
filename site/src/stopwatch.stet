// Timing a test by the marbles' own steps. It's news when a marble is poured, gets home, spills or
// touches a piece that's new to it.
import gpu
import ./bodies { Body }
import ./marbles { Place }

// One marble's go, as it stood at the end of the latest step.
data Lap { place: Place = :lift, touched: u32 = 0, steps_run: u32 = 0, latest_news: u32 = 0 }

pub type Stopwatch { laps: gpu.Buffer<Lap> }

pub fn Stopwatch.new(count: Size) -> Stopwatch {
  Stopwatch { laps: gpu.Buffer.filled(count, Lap {}) }
}

pub fn Stopwatch.observe(edit self, all: gpu.Buffer<Body>, step: u32) {
  @laps.each((k, edit lap) => {
    body = all.items()[k]

    // A fall is only charged as the next step begins, and the test mustn't end in between.
    place = body.marble.whereabouts()
    if place != lap.place or body.touched != lap.touched { lap.latest_news = step }
    if place == :run { lap.steps_run = lap.steps_run +% 1 }
    (lap.place, lap.touched) = (place, body.touched)
  })
}

pub fn Stopwatch.steps_run(self, number: Size) -> u32 { @laps.items()[number].steps_run }

// The one item is the latest step that had any news.
pub fn Stopwatch.latest_news(self) -> gpu.Buffer<u32> {
  var latest = gpu.Buffer.of([u32(0)])
  latest.scatter(@laps.size, (a, b) => max(a, b), k => (0, @laps.items()[k].latest_news))
  latest
}
