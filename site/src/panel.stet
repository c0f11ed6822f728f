// The side panel, where a person chooses the marbles and reads how they've fared.
import ./bags { Bag, Material }
import ./trial
import ./workshop

pub view Panel() {
  <aside>
    <h1>"Kitchen Marble Flood"</h1>
    <Marbles/>
    <Whereabouts/>
    <Blame/>
    <p class="legend muted">"Rare route" <span></span> "Popular"</p>
  </aside>
}

view Marbles() {
  <section>
    <h2>"Pour"</h2>
    <div class="choices" role="group" aria-label="How many marbles">
      for bag in Bag.all {
        <button aria-pressed={trial.bag == bag} on.click={trial.pour(bag, trial.material)}>
          {bag.count.with_commas()}
        </button>
      }
    </div>
    <div class="choices" role="group" aria-label="What they're made of">
      <button aria-pressed={trial.material is none} on.click={trial.pour(trial.bag, none)}>
        "Mixed"
      </button>
      for material in Material.all {
        <button
          aria-pressed={trial.material == material}
          on.click={trial.pour(trial.bag, material)}
        >
          <span class="marble {material.name}"></span>{material.label}
        </button>
      }
    </div>
  </section>
}

view Whereabouts() {
  <section>
    <h2>"Where they are"</h2>
    <div class="census-bar">
      <span class="on-run" style.flex-grow={trial.census.on_run}></span>
      <span class="in-lift" style.flex-grow={trial.census.in_lift}></span>
      <span class="in-tray" style.flex-grow={trial.census.in_tray}></span>
    </div>
    <dl class="figures census">
      <div class="on-run"><dt>"On the run"</dt><dd>{trial.census.on_run.with_commas()}</dd></div>
      <div class="in-lift"><dt>"In the lift"</dt><dd>{trial.census.in_lift.with_commas()}</dd></div>
      <div class="in-tray"><dt>"In the tray"</dt><dd>{trial.census.in_tray.with_commas()}</dd></div>
    </dl>
    <label>
      <input
        type="checkbox"
        role="switch"
        checked={trial.is_tray_open}
        on.change={trial.open_tray(checked)}
      />
      "Drain the tray into the lift"
    </label>
  </section>
}

view Blame() {
  live runs = trial.finishes + trial.book.spills

  <section>
    <h2>"Since the last change"</h2>
    <dl class="figures results">
      <div><dt>"Got home"</dt><dd>{trial.finishes.with_commas()}</dd></div>
      <div><dt>"Spilled"</dt><dd>{trial.book.spills.with_commas()}</dd></div>
      <div>
        <dt>"Score"</dt>
        <dd>
          if @runs == 0 { "–" } else { "{trial.finishes * 100 / @runs}%" }
        </dd>
      </div>
    </dl>
    if trial.book.spills == 0 {
      <p class="muted">"No piece is to blame for anything yet."</p>
    }
    <ol class="blame" aria-label="Spills by piece">
      for share in trial.book.ranking() {
        <li class.worst={trial.book.worst_piece() == share.slot}>
          <i style.width="{share.spills * 100 / trial.book.spills}%"></i>
          <span>{workshop.wall.name_of(share.slot)}</span>
          <b>{share.spills.with_commas()}</b>
        </li>
      }
    </ol>
  </section>
}
