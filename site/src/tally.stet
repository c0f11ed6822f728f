// Counting marbles on the GPU, and bringing the counts back to the page.
import gpu
import ./bodies { Body, Time }
import ./ledger
import ./marbles { Place }
import ./stopwatch { Stopwatch }

pub data Census { on_run: Int = 0, in_lift: Int = 0, in_tray: Int = 0 }

// There's a counter for each slot's spills, and then one for the marbles that made it home.
pub const home = ledger.slot_count

pub fn no_outcomes() -> gpu.Buffer<u32> { gpu.Buffer.filled(home + 1, u32(0)) }

// Where the marbles were at one instant, and how their runs have ended since the last tally.
// `steps` had ended by then, and only a test has any news.
pub type Tally {
  places: gpu.Buffer<u32>,
  outcomes: gpu.Buffer<u32>,
  steps: u32,
  latest_news: gpu.Buffer<u32>?,
}

pub data Report {
  census: Census,
  spills: List<u32>,
  finishes: Int,
  steps: u32 = 0,
  latest_news: u32 = 0,
}

pub fn Tally.new(
  all: gpu.Buffer<Body>,
  take outcomes: gpu.Buffer<u32>,
  time: Time,
  watch: Stopwatch?,
) -> Tally {
  var places = gpu.Buffer.filled(Place.all.size, u32(0))
  places.edit_items((edit counts) => count_places(all.items(), edit counts))
  Tally { places, outcomes, steps: time.steps_ended(), latest_news: watch?.latest_news() }
}

fn count_places(all: [Body], edit counts: [u32]) {
  // Each marble is counted once, in the place where it is.
  claim if (old counts) == [0, 0, 0] and all.size <= u32.max_value() {
    counts[0] + counts[1] + counts[2] == all.size and every place: Place {
      counts[Int(place)] == all.count(body => body.marble.place == place)
    }
  }

  gpu.each_index(all.size, k => {
    gpu.combine_at(edit counts, Int(all[k].marble.place), 1, (a, b) => a +% b)
  })
}

pub fn Tally.read(self) -> Report {
  var report = Report.of(await @places.read(), await @outcomes.read())
  report.steps = @steps
  if @latest_news is some(latest) { report.latest_news = (await latest.read())[0] }
  report
}

fn Report.of(places: [u32], outcomes: [u32]) -> Report {
  Report {
    census: Census {
      on_run: places[Int(Place.run)],
      in_lift: places[Int(Place.lift)],
      in_tray: places[Int(Place.tray)],
    },
    spills: outcomes[..home],
    finishes: outcomes[home],
  }
}
