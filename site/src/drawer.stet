// The kitchen drawer under the wall, with the pieces and the tools.
import icons { Icon }
import widgets/menus
import ./commands { Tool }
import ./fittings { Fitting }
import ./pieces { Kind, Piece }
import ./pointer
import ./runs { Run }
import ./trial
import ./workshop

pub view Drawer() {
  <div class="drawer">
    <div class="utensils" role="group" aria-label="Pieces to add">
      for kind in Kind.all { <Utensil kind={kind}/> }
    </div>
    <div class="tools">
      <menus.Menu class="ghost">
        view label() { "Runs" <Icon name={icons.chevron_up}/> }
        for run in Run.all {
          <menus.MenuItem on.click={workshop.start_from(run)}>{run.label}</menus.MenuItem>
        }
      </menus.Menu>
      <Tool command={:undo} disabled={not workshop.history.can_undo()}>
        <Icon name={icons.undo_2}/>
      </Tool>
      <Tool command={:redo} disabled={not workshop.history.can_redo()}>
        <Icon name={icons.redo_2}/>
      </Tool>
      <Tool command={:zoom_out} disabled={pointer.eye.zoom == 1}>
        <Icon name={icons.zoom_out}/>
      </Tool>
      <Tool command={:zoom_in}><Icon name={icons.zoom_in}/></Tool>
      <Tool command={:drop} aria-pressed={trial.is_dropping} disabled={not trial.can_drop}>
        <Icon name={icons.arrow_down_to_dot}/>
      </Tool>
      <Tool command={:slow_motion} aria-pressed={trial.is_slow}><Icon name={icons.snail}/></Tool>
      <Tool command={:pause} aria-pressed={trial.is_paused}><Icon name={icons.pause}/></Tool>
      <Tool command={:help}><Icon name={icons.info}/></Tool>
    </div>
  </div>
}

// A browser follows a drag with a click, so it stays `dragged` until the next press.
type Handling = idle | pressed | dragged

// A piece can be dragged up to the wall, or clicked to have it hung in a clear space.
view Utensil(kind: Kind) {
  var handling = Handling.idle

  fn drag(event: PointerEvent) {
    if @handling == :pressed and event.y < 0.0 {
      @handling = :dragged
      workshop.take_out(event.id, kind, pointer.wall_point(event))
    }

    workshop.drag_to(event.id, pointer.wall_point(event))
  }

  fn drop(event: PointerEvent) {
    if @handling == :pressed { @handling = :idle }
    workshop.let_go(event.id)
  }

  <button
    class="plain utensil {kind.name}"
    on.pointerdown={if event.button == 0 { @handling = :pressed }}
    on.pointermove={drag(event)}
    on.pointerup={drop(event)}
    on.pointercancel={drop(event)}
    on.click={if event.click_count == 0 or @handling != :dragged { workshop.add(kind) }}
  >
    <Sketch kind={kind}/>
    {kind.label}
  </button>
}

view Sketch(kind: Kind) {
  shape = Fitting.of(Piece.fresh(kind))
  (corner, size) = (shape.low - 12, shape.high - shape.low + 24)

  <svg viewBox="{corner.x} {corner.y} {size.x} {size.y}" aria-hidden="true">
    for k, chord in shape.chords[..shape.chord_count] key k {
      <line x1={chord.from.x} y1={chord.from.y} x2={chord.to.x} y2={chord.to.y}/>
    }
    if kind == :spatula { <rect x="100" y="-20" width="72" height="40" rx="10"/> }
    if kind == :spoon { <ellipse cx="52" cy="6" rx="56" ry="27"/> }
  </svg>
}
