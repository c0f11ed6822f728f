// The scorebook as it's shown: a table for each bag and material, with a sketch of each wall.
import fields
import icons { Icon }
import extra/data_table
import widgets/dialog
import ./bags { Bag, Material }
import ./bookshelf
import ./fittings
import ./layout { Layout }
import ./pieces { Piece }
import ./room
import ./scorebook { Entry }
import ./workshop

var is_open = false
var renaming: Entry? = none

pub fn open() { @is_open = true }

action bring_back(take wall: Layout) {
  skip if running

  if await workshop.replace_wall(wall) { @is_open = false }
}

action ask_to_delete(take entry: Entry) {
  skip if running

  is_sure = await dialog.confirm(
    "Delete {entry.name()}?",
    detail: "Its wall and its figures leave the scorebook for good.",
    accept: "Delete it",
    decline: "Keep it",
    is_destructive: true,
  )
  if is_sure { bookshelf.delete(entry.number) }
}

const mixes: List<Material?> = [none] + Material.all.map(material => some(material))

pub view Album() {
  if not @is_open { return }
  <dialog.Dialog class="album" tabindex="-1" aria-label="Scorebook" on.close={@is_open = false}>
    <header>
      <h2>"Scorebook"</h2>
      <button on.click={@is_open = false}>"Close"</button>
    </header>
    if bookshelf.book.entries.is_empty() {
      <p class="muted">"There's nothing here yet. Test a run, and it's kept with its points."</p>
    }
    for bag in Bag.all {
      for k, material in mixes key k {
        entries = bookshelf.book.group(bag, material)
        if entries.is_empty() { continue }
        <Group title={bag.describe(material)} entries={entries}/>
      }
    }
  </dialog.Dialog>
  if @renaming is some(entry) { <Renamer key={entry.number} entry={entry}/> }
}

view Renamer(entry: Entry) {
  var typed = entry.name()
  live is_too_long = scorebook.is_too_long(@typed)

  fn rename() {
    bookshelf.rename(entry.number, @typed)
    @renaming = none
  }

  <dialog.Dialog class="renamer" aria-label="Rename the entry" on.close={@renaming = none}>
    <form on.submit={rename()}>
      <label>
        "New name"
        <input autofocus autocomplete="off" aria-invalid={@is_too_long} value={edit @typed}/>
      </label>
      <p class={if @is_too_long { "danger" } else { "muted" }}>
        "Up to {scorebook.longest_name} characters. An entry that's been renamed is never pushed out."
      </p>
      <footer>
        <button type="button" on.click={@renaming = none}>"Cancel"</button>
        <button class="primary" disabled={@is_too_long}>"Save"</button>
      </footer>
    </form>
  </dialog.Dialog>
}

data Line {
  number: Size,
  name: Text,
  home: Text,
  spilled: Text,
  stuck: Text,
  score: Text,
  ride: Text,
  points: Text,
}

Line is fields.Fields

fn Line.of(entry: Entry) -> Line {
  card = entry.card
  Line {
    number: entry.number,
    name: entry.name(),
    home: card.home.with_commas(),
    spilled: card.spilled.with_commas(),
    stuck: card.stuck.with_commas(),
    score: "{card.score()}%",
    ride: card.describe_ride(),
    points: card.points().with_commas(),
  }
}

fn figure(field: Str, label: Str) -> data_table.Column {
  data_table.column(field, label, sortable: false, numeric: true)
}

view Group(title: Str, entries: List<Entry>) {
  live columns = [
    data_table.column("name", "Name", sortable: false),
    figure("home", "Got home"),
    figure("spilled", "Spilled"),
    figure("stuck", "Stuck"),
    figure("score", "Score"),
    figure("ride", "Ride"),
    figure("points", "Points"),
    data_table.actions_column("Actions", width: 170),
  ]
  live table = data_table.table(
    entries.map(Line.of),
    line => "{line.number}",
    @columns,
    query: data_table.Query { page_size: scorebook.most_entries },
  )

  <h3>{title}</h3>
  <data_table.Table table={@table} label={title}>
    view cell(line, field) {
      entry = entries.first_where(other => other.number == line.number) else return
      match field {
        "name" => <div class="entry"><Sketch wall={entry.card.wall}/><b>{line.name}</b></div>
        "actions" => <Actions entry={entry}/>
        else => "{@table.cell_text(line, field)}"
      }
    }
  </data_table.Table>
}

view Actions(entry: Entry) {
  <div class="actions">
    <button class="small" on.click={bring_back(entry.card.wall)}>"Bring back"</button>
    <button class="icon ghost" aria-label="Rename {entry.name()}" on.click={@renaming = entry}>
      <Icon name={icons.pencil}/>
    </button>
    <button class="icon ghost" aria-label="Delete {entry.name()}" on.click={ask_to_delete(entry)}>
      <Icon name={icons.trash}/>
    </button>
  </div>
}

view Sketch(wall: Layout) {
  chute = fittings.chute

  <svg class="sketch" viewBox="0 0 {room.width} {room.height}" aria-hidden="true">
    <path
      class="fixture"
      d="M {room.spout_x} {room.bottle_top} V {room.spout_y} M {chute.from.x} {chute.from.y} L {chute.to.x} {chute.to.y}"
    />
    for slot, entry in wall.slots key slot {
      piece = entry else continue
      <path class="piece {piece.kind.name}" d={outline(piece)}/>
    }
  </svg>
}

fn outline(piece: Piece) -> Text {
  var path = ""
  for (from, to) in piece.strokes().flat_map(stroke => stroke.chords()) {
    (start, end) = (piece.pose().to_wall(from), piece.pose().to_wall(to))
    path.add("M {start.x.round()} {start.y.round()} L {end.x.round()} {end.y.round()} ")
  }

  path
}
