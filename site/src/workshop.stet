// The run that's being built, and every way of changing it.
import shading { Vec2, vec2 }
import storage
import extra/undo
import widgets/dialog
import widgets/toasts
import ./bookshelf
import ./bottle
import ./layout { Layout }
import ./ledger { Slot }
import ./pieces { Kind, Piece }
import ./runs { Run }

// One piece is held at a time, and `hand` is the id of the only pointer that can move or drop it.
// `piece` is as it was when it was taken by `point`, and `before` is what Undo brings back.
data Grip { hand: Int, slot: Slot, piece: Piece, point: Vec2, is_turning: Bool, before: Layout }

live saved = storage.slot("run", Run.grand_tour.layout(), on.outside_change: adopt_saved())

pub var wall: Layout = @saved.value
pub var selected: Slot? = none
pub var history = undo.History<Layout>.new()
var grip: Grip? = none

pub live selected_piece: Piece? = if @selected is some(slot) { @wall.get(slot) } else { none }
pub live is_holding = @grip is not none
pub live blocker = bottle.blocker(@wall)

// Nothing on the wall is unsaved, unless it's in someone's hand.
tested claim @grip is not none or @wall == @saved.value

// Another tab has changed the run, and Undo mustn't erase its work.
fn adopt_saved() {
  (@wall, @selected, @grip) = (@saved.value, none, none)
  @history.clear()
}

fn keep_change(before: Layout) {
  if @wall == before { return }
  @history.record(before)
  @saved.set(@wall)
}

// Makes a change as one step that can be undone. It ends any drag first.
fn change_to(changed: Layout) {
  end_drag()
  keep_change(replace(edit @wall, changed))
}

pub fn select(slot: Slot?) { @selected = slot }

pub fn select_next() { @selected = @wall.piece_after(@selected) }

pub action start_from(run: Run) {
  skip if running

  _ = await replace_wall(run.layout())
}

// Returns false if the person would rather keep the wall that's there.
pub fn replace_wall(other: Layout) -> Bool {
  if not await may_replace_wall() { return false }
  change_to(other)
  @selected = none
  true
}

fn may_replace_wall() -> Bool {
  if Run.all.any(run => run.layout() == @wall) or bookshelf.book.has_wall(@wall) { return true }
  await dialog.confirm(
    "Replace your run?",
    detail: "Undo can bring it back, but not after this page is closed or reloaded.",
    accept: "Replace it",
    decline: "Keep it",
    is_destructive: true,
  )
}

// With none, the piece is taken down.
pub fn replace_selected(piece: Piece?) {
  var changed = copy @wall
  changed.set(@selected else return, piece)
  change_to(changed)
}

pub fn go_back() {
  end_drag()
  if @history.undo(edit @wall) { @saved.set(@wall) }
}

pub fn go_forward() {
  end_drag()
  if @history.redo(edit @wall) { @saved.set(@wall) }
}

// Hangs a new piece in a clear space.
pub fn add(kind: Kind) {
  var changed = copy @wall
  @selected = hang_on(edit changed, Piece.fresh(kind).moved_to(@wall.clear_space())) else return
  change_to(changed)
}

// Hangs a new piece as near to a point as the room allows, and begins to drag it by its middle.
pub fn take_out(hand: Int, kind: Kind, point: Vec2) {
  if @is_holding { return }
  before = copy @wall
  piece = Piece.fresh(kind).moved_to(point)
  slot = hang_on(edit @wall, piece) else return
  @selected = slot
  @grip = Grip { hand, slot, piece, point: piece.pose().at, is_turning: false, before }
}

fn hang_on(edit layout: Layout, piece: Piece) -> Slot? {
  slot = layout.hang(piece)
  if slot is none {
    toasts.show("The wall holds {ledger.most_pieces} pieces. Take one down first.")
  }

  slot
}

// Takes hold of the knob or the piece that's at a point, and returns false if it can't. That alone
// doesn't choose the piece or move it.
pub fn grab(hand: Int, point: Vec2, reach: F32) -> Bool {
  if @is_holding { return false }

  // On a small screen, the knob is within reach from much of its piece, so the nearer one is taken.
  is_turning = @selected_piece is some(chosen)
    and (chosen.knob() - point).length() < min(reach, chosen.distance_to(point))
  slot = (if is_turning { @selected } else { @wall.piece_near(point, reach) }) else return false
  piece = @wall.get(slot) else return false
  @grip = Grip { hand, slot, piece, point, is_turning, before: @wall }
  true
}

pub fn select_held() {
  if @grip is some(held) { @selected = held.slot }
}

pub fn drag_to(hand: Int, point: Vec2) {
  held = @grip else return
  if held.hand != hand { return }

  center = held.piece.pose().at
  (from, to) = (held.point - center, point - center)
  turn = from.cross(to).atan2(from.dot(to)).to_degrees().round().to_int_clamped(-180, 180)
  @wall.set(
    held.slot,
    if held.is_turning { held.piece.turned(turn) } else { held.piece.moved_by(to - from) },
  )
}

pub fn let_go(hand: Int) {
  if @grip?.hand == hand { end_drag() }
}

fn end_drag() {
  held = @grip.take() else return
  keep_change(held.before)
}
