// The side panel, where a person chooses the marbles and reads how they've fared.
import ./album
import ./bags { Bag, Material }
import ./bookshelf
import ./counts { Counts }
import ./ledger { Slot }
import ./scorebook { Entry }
import ./scores { Outcome }
import ./stage
import ./trial
import ./workshop

pub view Panel() {
  <aside>
    <h1>"Kitchen Marble Flood"</h1>
    <Marbles/>
    <Test/>
    <Whereabouts/>
    if trial.phase is :playing { <RunningScore/> }
    <p class="legend muted">"Rare route" <span></span> "Popular"</p>
  </aside>
}

view Marbles() {
  <section>
    <h2>"Pour"</h2>
    <div class="choices" role="group" aria-label="How many marbles">
      for bag in Bag.all {
        <button aria-pressed={trial.bag == bag} on.click={trial.pour(bag, trial.material)}>
          {bag.count.with_commas()}
        </button>
      }
    </div>
    <div class="choices" role="group" aria-label="What they're made of">
      <button aria-pressed={trial.material is none} on.click={trial.pour(trial.bag, none)}>
        "Mixed"
      </button>
      for material in Material.all {
        <button
          aria-pressed={trial.material == material}
          on.click={trial.pour(trial.bag, material)}
        >
          <span class="marble {material.name}"></span>{material.label}
        </button>
      }
    </div>
  </section>
}

view Test() {
  live can_start =
    trial.phase is not :testing(_) and workshop.blocker is none and stage.has_gpu != false

  <section tabindex="-1">
    <h2>"Test"</h2>
    <div class="choices">
      <button disabled={not @can_start} on.click={trial.start_test()}>"Test this run"</button>
      <button on.click={album.open()}>"Scorebook"</button>
    </div>
    if trial.phase is :testing(progress) {
      <div class="verdict">
        <p class="progress">
          "Testing: {progress.done.with_commas()} of {progress.count.with_commas()} done"
        </p>
        <button on.click={trial.call_off()}>"Stop"</button>
      </div>
      <Blame/>
    }
    if trial.phase is :ended(outcome) { <Result outcome={outcome}/> }
  </section>
}

// An entry may have been renamed since the test ended, or pushed out by it.
fn name_of(entry: Entry) -> Text { (bookshelf.book.get(entry.number) else entry).name() }

view Result(outcome: Outcome) {
  card = outcome.card

  <div class="verdict">
    <p role="status">
      if bookshelf.filed is some(entry) {
        "Saved as {entry.name()}"
      } else {
        "Not saved in the scorebook"
      }
    </p>
    <button class="primary" on.click={trial.call_off()}>"Done"</button>
  </div>
  if bookshelf.pushed_out_notice is some(notice) {
    <p class="pushed-out" role="status">{notice}</p>
  }
  <dl class="figures result">
    <div><dt>"Got home"</dt><dd>{card.home.with_commas()}</dd></div>
    <div><dt>"Spilled"</dt><dd>{card.spilled.with_commas()}</dd></div>
    <div><dt>"Stuck"</dt><dd>{card.stuck.with_commas()}</dd></div>
    <div><dt>"Score"</dt><dd>"{card.score()}%"</dd></div>
    <div><dt>"Ride"</dt><dd>{card.describe_ride()}</dd></div>
    <div class="points"><dt>"Points"</dt><dd>{card.points().with_commas()}</dd></div>
  </dl>
  if bookshelf.earlier is some(entry) {
    <p class="comparison muted">
      "{name_of(entry)} got {entry.card.home.with_commas()} home and {entry.card.points().with_noun("point")}"
    </p>
  }
  if card.spilled > 0 {
    <h2>"What spilled them"</h2>
    <Blame/>
  }
  if card.stuck > 0 {
    <h2>"Where they stuck"</h2>
    <Chart
      counts={outcome.stuck}
      marked={outcome.stickiest_piece()}
      class="stuck"
      aria-label="Stuck marbles by piece"
    >
      view name(slot) { "{outcome.name_of(slot)}" }
    </Chart>
  }
}

view Whereabouts() {
  <section>
    <h2>"Where they are"</h2>
    <div class="census-bar">
      <span class="on-run" style.flex-grow={trial.census.on_run}></span>
      <span class="in-lift" style.flex-grow={trial.census.in_lift}></span>
      <span class="in-tray" style.flex-grow={trial.census.in_tray}></span>
    </div>
    <dl class="figures census">
      <div class="on-run"><dt>"On the run"</dt><dd>{trial.census.on_run.with_commas()}</dd></div>
      <div class="in-lift"><dt>"In the lift"</dt><dd>{trial.census.in_lift.with_commas()}</dd></div>
      <div class="in-tray"><dt>"In the tray"</dt><dd>{trial.census.in_tray.with_commas()}</dd></div>
    </dl>
    <label>
      <input
        type="checkbox"
        role="switch"
        checked={trial.is_tray_open}
        on.change={trial.open_tray(checked)}
      />
      "Drain the tray into the lift"
    </label>
  </section>
}

view RunningScore() {
  live runs = trial.finishes + trial.blame.spills.total

  <section>
    <h2>"Since the last change"</h2>
    <dl class="figures results">
      <div><dt>"Got home"</dt><dd>{trial.finishes.with_commas()}</dd></div>
      <div><dt>"Spilled"</dt><dd>{trial.blame.spills.total.with_commas()}</dd></div>
      <div>
        <dt>"Score"</dt>
        <dd>
          if @runs == 0 { "–" } else { "{trial.finishes * 100 / @runs}%" }
        </dd>
      </div>
    </dl>
    if trial.blame.spills.total == 0 {
      <p class="muted">"No piece is to blame for anything yet."</p>
    }
    <Blame/>
  </section>
}

view Blame() {
  <Chart
    counts={trial.blame.spills}
    marked={trial.blame.worst_piece()}
    class="blame"
    aria-label="Spills by piece"
  >
    view name(slot) { "{workshop.wall.name_of(slot)}" }
  </Chart>
}

// The bar of the `marked` piece has the color of its label on the wall.
view Chart(counts: Counts, marked: Slot?, name: view(Slot), ...ol) {
  <ol class="chart" ...>
    for share in counts.ranking() {
      <li class.worst={marked == share.slot}>
        <i style.width="{share.count * 100 / counts.total}%"></i>
        <span>name(share.slot)</span>
        <b>{share.count.with_commas()}</b>
      </li>
    }
  </ol>
}
