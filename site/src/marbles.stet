// The rules for one marble. Physics can only propose a move, and other modules can't write these
// fields, so the rules hold whatever the physics does.
import ./ledger { Slot }
import ./room { grains_per_unit }
import ./tracks { Layer, Track }
import ./wires { Spot }

pub type Place = run | lift | tray

// How many more times a marble may be poured. In a test it starts with one go.
pub type Goes = endless | one | spent

// Loops may overlap, so `fronts` has a bit for each slot, which is set while the marble is in the
// front layer of the loop there.
pub type Marble {
  pub readonly place: Place = :lift,
  pub readonly spot: Spot = Spot { x: 0, y: 0 },
  pub readonly last_touched: Slot = ledger.touched_no_piece,
  pub readonly fronts: u32 = 0,
  pub readonly goes: Goes = :endless,
}
  // Whatever is counted as in the tray really is below its rim.
  where place != :tray or is_below_rim(spot)

pub fn Marble.new(is_test: Bool = false) -> Marble {
  Marble { goes: if is_test { :one } else { :endless } }
}

fn is_below_rim(spot: Spot) -> Bool { spot.y > room.tray_rim * grains_per_unit }

fn is_in_room(spot: Spot) -> Bool {
  room.left_edge * grains_per_unit <= spot.x <= room.right_edge * grains_per_unit
    and 0 <= spot.y <= room.height * grains_per_unit
}

pub fn Marble.layer_at(self, slot: Int) -> Layer {
  if Slot.of(slot) is some(known) and @fronts & bit(known) != 0 { :front } else { :back }
}

pub fn bit(slot: Slot) -> u32 { u32(1) << slot }

pub fn Marble.set_layer(edit self, slot: Slot, layer: Layer) {
  claim @layer_at(slot) == layer
  claim every other: Int {
    other == slot or @layer_at(other) == (old self).layer_at(other)
  }

  claim identical(self, Marble { ..old self, fronts: @fronts })

  @fronts = if layer == :front { @fronts | bit(slot) } else { @fronts & ~bit(slot) }
}

// Whether the marble could go straight to the goal without meeting a wire of its layer.
fn Marble.has_clear_way(self, goal: Spot, wall: [Track]) -> Bool {
  claim result == every slot in 0..wall.size { wall[slot].lets_pass(@spot, goal, @layer_at(slot)) }

  var unchecked: Size = 0
  loop {
    slot = tracks.next_near(wall, unchecked, @spot, goal) else return true
    if wall[slot].blocks(@spot, goal, @layer_at(slot)) { return false }
    unchecked = slot + 1
  }
}

// Goes straight to the goal, or else stays put and returns false. Spills are only counted once a
// step, so a marble that has fallen past the rim has to stay there even before it's been counted.
pub fn Marble.roll_to(edit self, goal: Spot, wall: [Track]) -> Bool {
  spec was = old self
  spec is_way_clear = every slot in 0..wall.size {
    wall[slot].lets_pass(was.spot, goal, was.layer_at(slot))
  }

  claim result
    == (is_way_clear and is_in_room(goal) and (not is_below_rim(was.spot) or is_below_rim(goal)))
  claim identical(self, Marble { ..was, spot: if result { goal } else { was.spot } })

  if not is_in_room(goal) or (is_below_rim(@spot) and not is_below_rim(goal)) { return false }
  if not @has_clear_way(goal, wall) { return false }
  @spot = goal
  true
}

// Whether the marble is in the way of the next move of the piece in a slot.
pub spec fn Marble.objects_to(self, wall: [Track], slot: Int) -> Bool {
  wall[slot].is_moving and not wall[slot].spares(@spot, @layer_at(slot))
}

// The first piece from `first` on that has to be held for this marble.
pub fn Marble.next_objection(self, wall: [Track], first: Size) -> Size? {
  claim if result is some(found) { first <= found < wall.size and @objects_to(wall, found) }
  claim every skipped in first..(result else wall.size) { not @objects_to(wall, skipped) }

  var unchecked = first
  loop {
    slot = try tracks.next_near(wall, unchecked, @spot, @spot)
    if wall[slot].is_moving and wall[slot].would_sweep(@spot, @layer_at(slot)) { return slot }
    unchecked = slot + 1
  }
}

// Whether a marble has gone from `earlier` to here without meeting a wire, and has changed neither
// its place nor its layers on the way.
pub spec fn Marble.has_rolled_from(self, earlier: Marble, wall: [Track]) -> Bool {
  @place == earlier.place and @fronts == earlier.fronts and every slot in 0..wall.size {
    wall[slot].lets_pass(earlier.spot, @spot, earlier.layer_at(slot))
  }
}

// A marble that's below the rim has spilled already, so what it hits there isn't to blame.
pub fn Marble.touch(edit self, slot: Slot) {
  spec culprit = if is_below_rim(old @spot) { old @last_touched } else { slot }
  claim identical(self, Marble { ..old self, last_touched: culprit })

  if not is_below_rim(@spot) { @last_touched = slot }
}

// When a piece is taken down, the next one in its slot mustn't be blamed for what it did.
pub fn Marble.forget(edit self, slot: Slot) {
  claim @last_touched
    == (if old @last_touched == slot { ledger.taken_down } else { old @last_touched })
  claim identical(self, Marble { ..old self, last_touched: @last_touched })

  if @last_touched == slot { @last_touched = ledger.taken_down }
}

pub spec fn Marble.has_fallen(self) -> Bool { @place == :run and is_below_rim(@spot) }

// Its place, once any fall has been charged.
pub fn Marble.whereabouts(self) -> Place {
  if @place == :run and is_below_rim(@spot) { :tray } else { @place }
}

// If the marble has just fallen off the run, puts it in the tray and returns the piece to charge.
pub fn Marble.spill(edit self) -> Slot? {
  spec has_fallen = (old self).has_fallen()
  claim if has_fallen {
    identical(self, Marble { ..old self, place: :tray }) and result == some(old @last_touched)
  }

  claim if not has_fallen { result is none and identical(self, old self) }

  if @place != :run or not is_below_rim(@spot) { return none }
  @place = :tray
  @last_touched
}

// No piece is charged twice for one fall, wherever the marble rolls afterward.
pub proof fn is_charged_once(marble: Marble, goal: Spot, wall: [Track]) {
  claim not is_charged_twice(marble, goal, wall)
}

spec fn is_charged_twice(marble: Marble, goal: Spot, wall: [Track]) -> Bool {
  var fallen = marble
  first = fallen.spill()
  _ = fallen.roll_to(goal, wall)
  second = fallen.spill()
  first is not none and second is not none
}

// A fall can't go uncharged, or be charged to another piece, whatever happens before the count.
pub proof fn is_charged_for_its_fall(marble: Marble, met: Slot, goal: Spot, wall: [Track]) {
  require marble.has_fallen()
  claim charge_after(marble, met, goal, wall) == some(marble.last_touched)
}

spec fn charge_after(marble: Marble, met: Slot, goal: Spot, wall: [Track]) -> Slot? {
  var fallen = marble
  fallen.touch(met)
  _ = fallen.roll_to(goal, wall)
  _ = fallen.board(true, wall)
  fallen.send_back()
  fallen.spill()
}

// Where a marble that boards goes into the side of the lift's shaft.
fn doorway(spot: Spot) -> Spot { Spot { x: room.left_edge * grains_per_unit, y: spot.y } }

// Only pieces can bar the way, and not the room's own wall, which has a wire across the doorway.
pub fn Marble.can_board(self, is_tray_open: Bool, wall: [Track]) -> Bool {
  is_beside_lift =
    @spot.x < room.mouth_edge * grains_per_unit and @spot.y > room.mouth_top * grains_per_unit
  is_at_opening = match @place {
    :run => is_beside_lift and @spot.y < room.chute_bottom * grains_per_unit
    :tray => is_beside_lift and is_tray_open
    :lift => false
  }

  is_at_opening and @has_clear_way(doorway(@spot), wall[..min(wall.size, ledger.most_pieces)])
}

pub fn Marble.board(edit self, is_tray_open: Bool, wall: [Track]) -> Bool {
  claim result == (old self).can_board(is_tray_open, wall)
  claim identical(self, Marble { ..old self, place: if result { :lift } else { old @place } })

  // A marble that has fallen can't slip into the lift without being charged.
  claim if result and is_below_rim(@spot) { old @place == :tray }

  // No marble boards through a piece, or gets home from under the chute.
  claim if result {
    every slot in 0..min(wall.size, ledger.most_pieces) {
      wall[slot].lets_pass(@spot, doorway(@spot), @layer_at(slot))
    }
  }

  claim if result and old @place == :run { @spot.y < room.chute_bottom * grains_per_unit }

  if not @can_board(is_tray_open, wall) { return false }
  @place = :lift
  true
}

// A marble that has fallen has to be charged first.
pub fn Marble.can_be_sent_back(self) -> Bool {
  @place == :tray or (@place == :run and not is_below_rim(@spot))
}

// Takes a marble out of an edit's way.
pub fn Marble.send_back(edit self) {
  spec was = old self
  claim if was.place == :lift or was.has_fallen() { identical(self, was) } else { @place == :lift }
  claim @goes == was.goes

  // It's put straight into the shaft, so it isn't seen crossing the wall.
  claim if @place != was.place { @spot.x < room.left_edge * grains_per_unit }

  if not @can_be_sent_back() { return }
  foot = Spot { x: room.shaft_middle * grains_per_unit, y: room.chute_bottom * grains_per_unit }
  self = Marble { ..self, place: :lift, spot: foot }
}

pub fn Marble.can_be_poured(self) -> Bool { @place == :lift and @goes != :spent }

// Where a marble's way down through the bottle begins.
fn bottle_top_over(outlet: Spot) -> Spot {
  Spot { x: outlet.x, y: min(outlet.y, room.bottle_top * grains_per_unit) }
}

// A marble is poured at least this far above a wire, so that rounding can't make it seem to be
// under the rim.
const clearance = grains_per_unit / 2

fn just_under(spot: Spot) -> Spot { Spot { x: spot.x, y: min(spot.y + clearance, wires.most_y) } }

// Starts a marble that's in the lift on a new run, with a clean record, unless it's had its one go.
// A piece may have swung into the bottle, and then the marble starts on that. It doesn't wait,
// since a load could keep the piece there for good.
pub fn Marble.pour(edit self, outlet: Spot, wall: [Track]) {
  spec top = bottle_top_over(outlet)
  claim if old @place == :lift and old @goes != :spent {
    @place == :run
      and @spot.x == outlet.x
      and top.y <= @spot.y <= outlet.y
      and @last_touched == ledger.touched_no_piece
      and (@goes == :endless) == (old @goes == :endless)
      and @goes != :one
      and every slot: Int { @layer_at(slot) == :back }
  } else {
    identical(self, old self)
  }

  // It meets no wire on its way down the bottle, and only stops short of the outlet for one.
  claim if (old self).can_be_poured() { is_clear(top, @spot, wall) }
  claim if (old self).can_be_poured()
      and is_clear(top, outlet, wall)
      and is_clear(top, just_under(outlet), wall) {
    @spot == outlet
  }

  if not @can_be_poured() { return }
  goes: Goes = if @goes == :one { :spent } else { :endless }
  self = Marble { place: :run, spot: bottle_top_over(outlet), goes }

  var start = outlet
  while start.y > @spot.y
      and not (@has_clear_way(start, wall) and @has_clear_way(just_under(start), wall)) {
    start.y = max(start.y - 2 * grains_per_unit, @spot.y)
  }

  @spot = start
}

spec fn is_clear(from: Spot, to: Spot, wall: [Track]) -> Bool {
  every slot in 0..wall.size { wall[slot].lets_pass(from, to, :back) }
}

// Takes the marble from wherever it is, and starts it on a new run from a spot, with a clean
// record. Otherwise it stays put and returns false.
pub fn Marble.drop_at(edit self, spot: Spot) -> Bool {
  spec was = old self
  claim result
    == (was.goes == :endless
      and not was.has_fallen()
      and is_in_room(spot)
      and not is_below_rim(spot))
  claim if result {
    @place == :run and @spot == spot and @last_touched == ledger.touched_no_piece and @fronts == 0
  } else {
    identical(self, was)
  }

  // A hand can't interfere with a test, or use up a go. Nor can it make a spill, or hide one.
  claim @goes == was.goes and (was.goes == :endless or identical(self, was))
  claim @has_fallen() == was.has_fallen()

  is_free = @goes == :endless and (@place == :lift or @can_be_sent_back())
  if not is_free or not is_in_room(spot) or is_below_rim(spot) { return false }
  self = Marble { place: :run, spot }
  true
}
