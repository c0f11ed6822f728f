// A referee that follows every marble through every tick, and holds it to the rules. It goes by the
// shapes that are drawn, with geometry of its own, and never looks at the wires.
import math { tau }
import shading { Vec2, vec2 }
import ./bodies { Body }
import ./fittings { fixtures_slot }
import ./layout { Layout }
import ./ledger { Slot, most_pieces, slot_count }
import ./marbles { Place }
import ./mounts { Mount }
import ./pieces { Piece, Pose }
import ./room
import ./simulation { Simulation }
import ./strokes { Stroke, half_width }
import ./tally { Census }
import ./tracks { Layer }

// The referee's sums may be rounded another way than the simulation's.
const slack: F32 = 0.002

// How far clockwise a point is from the start of an arc.
fn turn_to(arc: Stroke, point: Vec2) -> F32 {
  (from, to) = (arc.from - arc.center, point - arc.center)
  shading.modulo(from.cross(to).atan2(from.dot(to)), tau)
}

fn is_beside(stroke: Stroke, point: Vec2) -> Bool {
  if stroke.radius > 0 { return turn_to(stroke, point) <= stroke.sweep }
  span = stroke.to - stroke.from
  (point - stroke.from).dot(span) >= 0 and (point - stroke.to).dot(span) <= 0
}

// The distance from the stroke's whole line or circle, with a sign for the side.
fn height_over(stroke: Stroke, point: Vec2) -> F32 {
  if stroke.radius > 0 { return (point - stroke.center).length() - stroke.radius }
  (stroke.to - stroke.from).normalize_or_zero().cross(point - stroke.from)
}

fn distance_to(stroke: Stroke, point: Vec2) -> F32 {
  if is_beside(stroke, point) { return height_over(stroke, point).abs() }
  min((point - stroke.from).length(), (point - stroke.to).length())
}

fn is_crossed(stroke: Stroke, start: Vec2, end: Vec2) -> Bool {
  (first, last) = (height_over(stroke, start), height_over(stroke, end))
  (first > 0) != (last > 0) and is_beside(stroke, start.mix(end, first / (first - last)))
}

// A piece's rim, in its own coordinates, as the marbles of one layer meet it.
data Rim { strokes: List<Stroke> }

fn Rim.distance_to(self, point: Vec2) -> F32 {
  var least = F32.infinity()
  for stroke in @strokes { least = min(least, distance_to(stroke, point)) }
  least
}

fn Rim.crossings(self, start: Vec2, end: Vec2) -> Int {
  @strokes.count(stroke => is_crossed(stroke, start, end))
}

// A rubber band that's stretched round a piece. `reaches` has how far it extends in each of many
// directions, in the piece's own coordinates.
data Band { pose: Pose, reaches: List<(Vec2, F32)> }

fn Band.around(piece: Piece, pose: Pose) -> Band {
  shape = piece.strokes()
  reaches = List.filled_by(720, k => {
    toward = shading.direction(F32(k) * tau / 720)
    var reach = -F32.infinity()
    for stroke in shape {
      crest = stroke.center + toward * stroke.radius
      reach = max(reach, max(stroke.from.dot(toward), stroke.to.dot(toward)))
      if stroke.radius > 0 and is_beside(stroke, crest) { reach = max(reach, crest.dot(toward)) }
    }

    (toward, reach)
  })

  Band { pose, reaches }
}

// Whether a marble has to be sent back from these bands, or none if it's too close to say.
fn is_in_or_beside(bands: [Band], body: Body) -> Bool? {
  var least = F32.infinity()
  for band in bands {
    at = band.pose.to_local(body.position())
    var gap: F32 = 0
    for (toward, reach) in band.reaches { gap = max(gap, at.dot(toward) - reach) }
    least = min(least, gap)
  }

  if least < 22 { true } else if least > 25.1 { false } else { none }
}

// No part of the piece is within 20 of a point that's farther than `extent` from its origin. Only a
// loop has a `ring`, which is its radius.
data Shape { back: Rim, front: Rim, extent: F32, ring: F32? }

fn Shape.of(all: [Stroke]) -> Shape {
  var extent: F32 = 0
  for stroke in all {
    extent = max(extent, max(stroke.from.length(), stroke.to.length()))
    extent = max(extent, stroke.center.length() + stroke.radius)
  }

  Shape {
    back: Rim { strokes: all.filter(stroke => stroke.depth != :front) },
    front: Rim { strokes: all.filter(stroke => stroke.depth != :back) },
    extent: extent + 20,
    ring: all.first_where(stroke => stroke.depth != :full)?.radius,
  }
}

// Half the width of the bottle as it's drawn, from its top at 60 down to its spout at 196.
fn bottle_side(y: F32) -> F32 { 54 + 58 * shading.smoothstep(188, 126, y) }

// Whether a piece is in a bottle that's larger by `margin`. It is if it starts there, or crosses
// in.
fn Shape.is_in_bottle(self, pose: Pose, margin: F32) -> Bool {
  if (pose.at - vec2(265, 128)).length() > @extent + 140 { return false }

  (top, bottom) = (60 - margin, 196 + margin)

  // The outline is a square that's bent into shape. It's tried in short lengths, since `is_crossed`
  // is only accurate for those.
  square = [vec2(-1, 0), vec2(1, 0), vec2(1, 1), vec2(-1, 1)]
  outline = List.filled_by(201, k => {
    at = square[k / 50 % 4].mix(square[(k / 50 + 1) % 4], F32(k % 50) / 50)
    y = shading.mix(top, bottom, at.y)
    pose.to_local(vec2(265 + (bottle_side(y) + margin) * at.x, y))
  })

  rim = Rim { strokes: @back.strokes + @front.strokes }
  for k in 1..outline.size {
    if rim.crossings(outline[k - 1], outline[k]) > 0 { return true }
  }

  rim.strokes.any(stroke => {
    start = pose.to_wall(stroke.from)
    top < start.y < bottom and (start.x - 265).abs() < bottle_side(start.y) + margin
  })
}

// Whether a marble that was in one layer of a loop may be in the other now. `at` is where it was
// when a step began, and near a boundary it may go either way.
fn may_change(was: Layer, at: Vec2, ring: F32, radius: F32) -> Bool {
  is_at_bottom = at.y > ring / 2 - slack and at.x.abs() < ring * 0.3 + slack
  must_change(was, at, ring, radius, margin: -slack)
    or (was == :back and at.length() < ring + slack and is_at_bottom)
}

fn must_change(was: Layer, at: Vec2, ring: F32, radius: F32, margin: F32 = slack) -> Bool {
  is_aloft = at.length() < ring - margin and at.y < -margin
  if was == :back { return is_aloft and at.x < -margin }
  (is_aloft and at.x > margin) or at.length() > ring + half_width + radius + margin
}

// A crush can press a marble's center past the middle of a curved rim, by up to this much. One
// that gets any farther has passed through.
const deepest: F32 = 2

// A marble is `unsided` if it found itself inside a rim, by being put there or by changing
// layer. It may then leave by either side.
type Side = near | far | unsided

// What's known of one marble and one piece. It `is_up_a_side` of a loop from when it's seen in the
// upper half until it next comes to the middle, whether that's at the top or the bottom.
// `is_in_ring` is none until it's seen clear of the ring, away from where it may cross.
data Encounter {
  side: Side = :unsided,
  layer: Layer = :back,
  is_up_a_side: Bool = false,
  is_in_ring: Bool? = none,
}

// What's known of one marble's run. There's one suspect, unless it's too close to say whether the
// marble has touched another piece since. `boarded` is the step in which it got into the lift, and
// `met` has each piece that it has touched.
data Record {
  suspects: List<Int> = [ledger.touched_no_piece],
  boarded: u32 = 0,
  met: Set<Int> = Set(),
}

// `blame` and `finishes` are the referee's own count. `presses` counts the times that a marble's
// center was within a unit of a rim's middle, so that a test can tell that more than a bounce was
// holding the marbles back. `steps_stalled` counts those since the bottle last poured or was
// blocked. `latest_news` is the last step in which a marble was poured, got home, spilled or
// touched a piece that was new to it.
pub type Referee {
  pub run: Simulation,
  pub readonly presses: Int = 0,
  pub readonly blame: List<Int> = List.filled(slot_count, 0),
  pub readonly finishes: Int = 0,
  pub readonly drained: Int = 0,
  pub readonly sent_back: Int = 0,
  pub readonly steps_stalled: Int = 0,
  pub readonly latest_news: u32 = 0,
  reported_blame: List<Int> = List.filled(slot_count, 0),
  reported_finishes: Int = 0,
  latest_poured: u32 = 0,
  latest_row: u32? = none,
  fouls: List<Text> = [],
  records: List<Record>,
  shapes: List<Shape>,
  encounters: List<Encounter>,
}

// The chute and the tray's floor are tracks too, though they're never blamed.
fn shapes_of(wall: Layout) -> List<Shape> {
  wall.slots.map(entry => Shape.of(entry.map(piece => piece.strokes()) else []))
    + [Shape.of([fittings.chute, fittings.tray_floor])]
}

pub fn Referee.new(take run: Simulation) -> Referee {
  shapes = shapes_of(run.hung)
  encounters = List.filled(run.bodies.size * slot_count, Encounter {})
  records = List.filled(run.bodies.size, Record {})
  Referee { run, shapes, encounters, records }
}

// Makes any edit. One that isn't a push has to clear the places that its pieces leave and take, and
// no edit may disturb a marble anywhere else.
pub fn Referee.rearrange(edit self, wall: Layout, is_paused: Bool = false) {
  earlier: List<Body> = @run.bodies.items()
  hung: List<Mount> = @run.rig.mounts.items()
  old_wall = copy @run.hung
  changed = List
    .filled_by(most_pieces, slot => slot)
    .filter(slot => wall.slots[slot] != old_wall.slots[slot])
  @run.rearrange(wall, can_glide: not is_paused)
  @shapes = shapes_of(wall)

  var bands = List<Band>(), gone = List<Int>()
  for slot in changed {
    (was, now) = (old_wall.slots[slot], wall.slots[slot])
    if changed.size > 1 or was?.kind != now?.kind { gone.push(slot) }
    piece = now else continue
    if was is some(old_piece) and old_piece.kind == piece.kind {
      is_pushed = not is_paused and changed.size == 1 and piece.has_shape_of(old_piece)
      if is_pushed { continue }
      if hung[slot].is_on_wall() { bands.push(Band.around(old_piece, hung[slot].pose)) }
    }

    bands.push(Band.around(piece, piece.pose()))
    for number in 0..earlier.size { @encounters[number * slot_count + slot] = Encounter {} }
  }

  for number, before in earlier {
    @check_edit(number, before, bands)
    edit suspects = @records[number].suspects
    suspects = suspects.map(slot => if gone.has(slot) { ledger.taken_down } else { slot })
  }

  expect @fouls == []
}

fn Referee.check_edit(edit self, number: Size, before: Body, bands: [Band]) {
  after = @run.bodies.items()[number]
  @check_charge(number, before)
  if @check_sending(number, before, bands) { return }

  // An edit may be the first to notice a fall.
  is_in_place = after.marble.place == before.marble.place
    or (has_fallen(before) and before.marble.place == :run and after.marble.place == :tray)
  if not is_in_place
      or after.marble.spot != before.marble.spot
      or after != Body { ..before, marble: after.marble } {
    @fouls.push("marble {number} was disturbed by an edit")
  }
}

// Returns whether the marble was rightly sent back. It has to turn up inside the lift's shaft, so
// that it isn't drawn crossing the wall.
fn Referee.check_sending(edit self, number: Size, before: Body, bands: [Band]) -> Bool {
  if before.marble.place == :lift { return false }

  after = @run.bodies.items()[number]
  is_sent = after.marble.place == :lift and after.position().x < room.left_edge - 20
  if is_in_or_beside(bands, before) == not is_sent {
    @fouls.push(
      "marble {number} was {if is_sent { "sent back" } else { "left" }} at {before.position()}"
    )
  }

  if is_sent {
    @records[number].boarded = @run.time.steps
    @sent_back += 1
  }

  is_sent
}

// Drops the lone marble, and returns whether it was let go. It has to be just if it fits, and
// nothing else may change, except that a fall may be noticed.
pub fn Referee.drop_at(edit self, point: Vec2) -> Bool {
  earlier = copy @run
  before = earlier.bodies.items()[0]
  is_dropped = @run.drop_at(point).items()[0]
  after = @run.bodies.items()[0]

  gap = @gap_around(point)
  if gap.abs() > slack { expect is_dropped == (gap > 0) }
  expect @run.hung == earlier.hung and @run.rig.mounts.items() == earlier.rig.mounts.items()

  if is_dropped {
    expect after.position() == point and after.velocity == Vec2.zero() and after.spin == 0
    expect after.marble.place == :run and after.touched == 0
    if before.marble.place == :run and has_fallen(before) { @charge(0, before) }
    @records[0] = Record {}
    @encounters.fill(Encounter {})
  } else {
    @check_edit(0, before, [])
  }

  expect @fouls == []
  is_dropped
}

// How much room a marble would have to spare at a point. It's negative if it wouldn't fit.
fn Referee.gap_around(self, point: Vec2) -> F32 {
  var nearest = min(point.y, min(point.x - room.left_edge, room.right_edge - point.x))
  for slot, shape in @shapes {
    mount = @run.rig.mounts.items()[slot]
    if not mount.is_on_wall() { continue }

    at = mount.pose.to_local(point)
    nearest = min(nearest, min(shape.back.distance_to(at), shape.front.distance_to(at)))
    if @run.hung.get(slot)?.kind == :orange {
      nearest = min(nearest, height_over(shape.back.strokes[0], at))
    }
  }

  min(nearest - half_width - @run.bag.radius, room.tray_rim - point.y)
}

pub fn Referee.play(edit self, steps: Size) { @play_ticks(steps * bodies.ticks_per_step) }

pub fn Referee.play_ticks(edit self, ticks: Size) {
  for _ in 0..ticks {
    @tick()
    expect @fouls == []
  }
}

// Takes a tally, as the page does, and compares the totals so far with the referee's own.
pub fn Referee.audit(edit self) {
  report = await @run.take_tally().read()
  for slot, spills in report.spills { @reported_blame[slot] += spills }
  @reported_finishes += report.finishes
  expect @reported_blame == @blame and @reported_finishes == @finishes
  expect report.census
    == Census { on_run: @count(:run), in_lift: @count(:lift), in_tray: @count(:tray) }
}

pub fn Referee.count(self, place: Place) -> Int {
  @run.bodies.items().count(body => body.marble.place == place)
}

fn Referee.tick(edit self) {
  earlier: List<Body> = @run.bodies.items()
  hung: List<Mount> = @run.rig.mounts.items()
  @run.begin_step()

  // A marble that's poured now is followed from where it starts.
  var started = copy earlier
  for number, before in earlier {
    body = @run.bodies.items()[number]
    if before.marble.place != :lift or body.marble.place == :lift { continue }
    started[number] = body
    @check_pour(number, @run.timetable.outlet(before.seat.ahead), body.position())
  }

  @run.tick()

  // A piece that comes off the wall, or is hung again, has to have its place cleared.
  var bands = List<Band>(), remounted = List<Int>()
  for slot in 0..most_pieces {
    piece = @run.hung.slots[slot] else continue
    @check_hanging(slot, piece, hung[slot])
    if @run.rig.mounts.items()[slot].is_on_wall() == hung[slot].is_on_wall() { continue }
    bands.push(Band.around(piece, hung[slot].pose))
    remounted.push(slot)
  }

  var row = Row { after: @latest_poured }
  for number, before in earlier { @check_place(number, before, hung, bands, edit row) }
  @check_row(row, hung)
  for number, before in earlier { @note_news(number, before) }
  for number, before in earlier { @follow(number, before, fixtures_slot, hung[fixtures_slot]) }
  for slot in 0..most_pieces {
    if @run.hung.slots[slot] is none { continue }
    met = if remounted.has(slot) { copy @run.rig.mounts.items()[slot] } else { hung[slot] }
    for number, before in earlier {
      @check_layer(number, before, slot, hung[slot])
      @follow(number, started[number], slot, met)
      @watch_sides(number, before, slot, met)
      @watch_ring(number, slot)
      @note_touch(number, started[number], slot, met)
    }
  }
}

// Marbles pass through a piece that's off the wall, so only a hand may take one off.
fn Referee.check_hanging(edit self, slot: Size, piece: Piece, was: Mount) {
  is_left_alone = was.is_on_wall() and was.stance.anchor == piece.pose()
  if is_left_alone and not @run.rig.mounts.items()[slot].is_on_wall() {
    @fouls.push("piece {slot} came off the wall by itself")
  }
}

fn has_fallen(body: Body) -> Bool { body.marble.spot.y > room.tray_rim * room.grains_per_unit }

fn Referee.has_step_begun(self) -> Bool { @run.time.ticks_left == bodies.ticks_per_step - 1 }

// The marbles that are poured in one tick. None of them may have boarded before the step `after`.
data Row { after: u32, lanes: Set<u32> = Set() }

// A piece blocks the bottle by where it's to rest, or by where it is on its way there.
fn Referee.is_bottle_blocked(self, hung: [Mount], margin: F32) -> Bool {
  for slot in 0..most_pieces {
    piece = @run.hung.slots[slot] else continue
    (shape, anchor) = (@shapes[slot], hung[slot].stance.anchor)
    if shape.is_in_bottle(piece.pose(), margin) { return true }
    is_track = hung[slot].is_on_wall() or hung[slot].is_due
    if is_track and shape.is_in_bottle(anchor, margin) { return true }
  }

  false
}

fn Referee.check_row(edit self, row: Row, hung: [Mount]) {
  if row.lanes.size == 0 {
    if not @has_step_begun() { return }
    @steps_stalled = if @is_bottle_blocked(hung, 0.6) { 0 } else { @steps_stalled + 1 }
    return
  }

  if @is_bottle_blocked(hung, -0.6) { @fouls.push("the bottle poured while it was blocked") }
  is_early = @latest_row is some(step) and @run.time.steps < step + @run.bag.beat
  if is_early or row.lanes.size > @run.bag.lanes { @fouls.push("the bottle poured a burst") }
  (@latest_row, @steps_stalled) = (@run.time.steps, 0)
}

// Whether a rim, as it's drawn, lies across the bottle anywhere above a point. One that only grazes
// that line doesn't count.
fn Rim.lies_over(self, pose: Pose, point: Vec2) -> Bool {
  [F32(-0.1), 0.1].all(aside => {
    (top, foot) = (vec2(point.x + aside, 60.1), point + vec2(aside, -0.1))
    line = List.filled_by(41, k => pose.to_local(top.mix(foot, F32(k) / 40)))
    List.filled_by(40, k => @crossings(line[k], line[k + 1])).sum() > 0
  })
}

// A marble comes down from the bottle, so it can't start under any piece. It starts at its outlet,
// to the nearest grain, unless it has landed on a piece on the way.
fn Referee.check_pour(edit self, number: Size, outlet: Vec2, start: Vec2) {
  var has_landed = false
  for slot in 0..most_pieces {
    (mount, rim) = (@run.rig.mounts.items()[slot], @shapes[slot].back)
    if rim.strokes.is_empty() or not mount.is_on_wall() { continue }
    if rim.lies_over(mount.pose, start) {
      @fouls.push("marble {number} was poured under piece {slot} in step {@run.time.steps}")
    }

    distance = rim.distance_to(mount.pose.to_local(start))
    has_landed = has_landed or distance < half_width
    if distance > 0.1 {
      @encounters[number * slot_count + slot] = Encounter { side: :near }
    }
  }

  is_on_way = (start.x - outlet.x).abs() < 0.05 and 60 <= start.y <= outlet.y
  if not is_on_way or (start.y != outlet.y and not has_landed) {
    @fouls.push("marble {number} was poured at {start}")
  }
}

// What lies on the level line from a marble to the lift's shaft. It's `doubtful` where that line
// only grazes a rim, or ends inside one.
type Way = clear | doubtful | barred

fn Referee.way_to_shaft(self, body: Body, hung: [Mount]) -> Way {
  var way = Way.clear
  for slot in 0..most_pieces {
    if not hung[slot].is_on_wall() { continue }
    shape = @shapes[slot]
    rim = if body.marble.layer_at(slot) == :front { shape.front } else { shape.back }
    lines = [F32(-0.2), 0.2].map(lift => List.filled_by(41, k => {
      from = body.position() + vec2(0, lift)
      hung[slot].pose.to_local(from.mix(vec2(room.left_edge, from.y), F32(k) / 40))
    }))

    if lines.all(line => rim.parts(line)) { return :barred }
    if lines[0].any(point => rim.distance_to(point) < deepest + 0.5) { way = :doubtful }
  }

  way
}

// Whether the ends of a line of points are well clear of the rim, and on opposite sides of it.
fn Rim.parts(self, line: [Vec2]) -> Bool {
  var crossings = 0
  for k in 1..line.size { crossings += @crossings(line[k - 1], line[k]) }
  crossings % 2 == 1 and min(@distance_to(line[0]), @distance_to(line[line.size - 1])) > deepest
}

fn Referee.should_board(self, body: Body, hung: [Mount], has_boarded: Bool) -> Bool {
  (spot, grains) = (body.marble.spot, room.grains_per_unit)
  is_at_mouth = spot.x < room.mouth_edge * grains and spot.y > room.mouth_top * grains
  is_open = if has_fallen(body) { @run.is_tray_open } else { spot.y < room.chute_bottom * grains }
  if body.marble.place == :lift or not is_at_mouth or not is_open { return false }

  match @way_to_shaft(body, hung) {
    :clear => true
    :doubtful => has_boarded
    :barred => false
  }
}

fn Referee.check_place(
  edit self,
  number: Size,
  before: Body,
  hung: [Mount],
  bands: [Band],
  edit row: Row,
) {
  after = @run.bodies.items()[number]
  (from, to) = (before.marble.place, after.marble.place)
  has_step_begun = @has_step_begun()
  has_boarded = to == :lift and after.marble.spot == before.marble.spot
  should_board = has_step_begun and @should_board(before, hung, has_boarded)
  @check_charge(number, before)
  if not should_board and @check_sending(number, before, bands) { return }

  edit record = @records[number]
  if from == :lift {
    if to == :lift { return }
    is_in_turn = record.boarded >= row.after and not row.lanes.has(before.seat.ahead)
    if to != :run or not is_in_turn { @fouls.push("marble {number} was poured out of turn") }
    row.lanes.add(before.seat.ahead)
    (@latest_poured, record) = (max(@latest_poured, record.boarded), Record {})
    return
  }

  expected: Place = if not has_step_begun {
    from
  } else if should_board {
    :lift
  } else if has_fallen(before) {
    :tray
  } else {
    :run
  }

  if to != expected {
    @fouls.push("marble {number} is in the {to}, and not the {expected}")
  }

  if has_fallen(before) and not has_fallen(after) { @fouls.push("marble {number} left the tray") }
  if to == :lift {
    record.boarded = @run.time.steps
    if has_fallen(before) { @drained += 1 } else { @finishes += 1 }
  }
}

// A marble that has fallen is charged as it leaves the run, wherever it goes.
fn Referee.check_charge(edit self, number: Size, before: Body) {
  has_left_run = before.marble.place == :run and @run.bodies.items()[number].marble.place != :run
  if has_left_run and has_fallen(before) { @charge(number, before) }
}

fn Referee.charge(edit self, number: Size, before: Body) {
  (charged, suspects) = (before.marble.last_touched, @records[number].suspects)
  @blame[charged] += 1
  if not suspects.has(charged) {
    @fouls.push("marble {number} blames {charged}, and last touched one of {suspects}")
  }
}

fn Referee.note_news(edit self, number: Size, before: Body) {
  after = @run.bodies.items()[number]
  has_left_or_boarded = (before.marble.place == :lift) != (after.marble.place == :lift)
  if has_left_or_boarded or has_fallen(before) != has_fallen(after) {
    @latest_news = @run.time.steps
  }
}

// A touch is to blame until the marble falls past the tray's rim. Of two at once, the later slot's
// is.
fn Referee.note_touch(edit self, number: Size, before: Body, slot: Size, was: Mount) {
  after = @run.bodies.items()[number]
  if after.marble.place == :lift or not was.is_on_wall() { return }

  at = was.pose.to_local(before.position())
  shape = @shapes[slot]
  if at.length() > shape.extent { return }

  rim = if after.marble.layer_at(slot) == :front { shape.front } else { shape.back }
  gap = rim.distance_to(at) - half_width - @run.bag.radius
  is_touching = gap < -slack or (gap < slack and (after.touched >> slot) & 1 == 1)
  if is_touching and not @records[number].met.has(slot) {
    @records[number].met.add(slot)
    @latest_news = @run.time.steps
  }

  if has_fallen(before) { return }

  edit suspects = @records[number].suspects
  if gap < -slack { suspects.clear() }
  if gap < slack and not suspects.has(slot) { suspects.push(slot) }
}

// A marble's layer at one loop depends on where that loop is just now, and on no other piece.
fn Referee.check_layer(edit self, number: Size, before: Body, slot: Size, was: Mount) {
  after = @run.bodies.items()[number]
  if before.marble.place == :lift or after.marble.place == :lift { return }

  (from, to) = (before.marble.layer_at(slot), after.marble.layer_at(slot))

  // Layers are set once a step, so a marble may keep the one it had at a loop that's just gone.
  var is_right = to == :back or (from == to and not @has_step_begun())
  if @shapes[slot].ring is some(ring) {
    (at, radius) = (was.pose.to_local(before.position()), @run.bag.radius)
    is_right = if from == to {
      not @has_step_begun() or not must_change(from, at, ring, radius)
    } else {
      may_change(from, at, ring, radius)
    }
  }

  if not is_right {
    @fouls.push("marble {number} is in the wrong layer at piece {slot}")
  }
}

// Each side of a loop is drawn as one rim from top to bottom, and the ways in and out are both past
// the middle. So a marble that's up a side can't get out on that side, whatever its layer is.
fn Referee.watch_sides(edit self, number: Size, before: Body, slot: Size, was: Mount) {
  ring = @shapes[slot].ring else return
  if before.marble.place == :lift or not was.is_on_wall() { return }

  at = was.pose.to_local(before.position())
  is_seen_aloft = @has_step_begun() and at.y < -slack and at.length() < ring - deepest
  edit met = @encounters[number * slot_count + slot]
  if at.x.abs() < ring * 0.3 + slack {
    met.is_up_a_side = false
  } else if is_seen_aloft {
    met.is_up_a_side = true
  } else if met.is_up_a_side and at.length() > ring + deepest {
    @fouls.push("marble {number} fell through the side of loop {slot}")
  }
}

// Whatever its layer is, a marble only gets in or out of a loop's ring within 30 units of the
// middle of the straight rim. A wire's end may be rounded by half a grain each way.
fn Referee.watch_ring(edit self, number: Size, slot: Size) {
  ring = @shapes[slot].ring else return
  (body, mount) = (@run.bodies.items()[number], @run.rig.mounts.items()[slot])
  if body.marble.place == :lift or not mount.is_on_wall() { return }

  at = mount.pose.to_local(body.position())
  edit met = @encounters[number * slot_count + slot]
  if (at.y - ring).abs() < 30.05 {
    met.is_in_ring = none
  } else if (at.length() - ring).abs() > deepest {
    is_in_ring = at.length() < ring
    if met.is_in_ring == not is_in_ring {
      @fouls.push("marble {number} crossed the ring of loop {slot} at {at}")
    }

    met.is_in_ring = is_in_ring
  }
}

// In a tick the marble moves, and then the piece does.
fn Referee.follow(edit self, number: Size, before: Body, slot: Size, was: Mount) {
  after = @run.bodies.items()[number]
  mount = @run.rig.mounts.items()[slot]
  shape = @shapes[slot]
  edit met = @encounters[number * slot_count + slot]
  is_riding = before.marble.place == :lift or after.marble.place == :lift
  if is_riding or not was.is_on_wall() or not mount.is_on_wall() {
    met = Encounter {}
    return
  }

  start = was.pose.to_local(before.position())
  middle = was.pose.to_local(after.position())
  end = mount.pose.to_local(after.position())
  if min(start.length(), end.length()) > shape.extent and (end - start).length() < 20 {
    met = Encounter { side: :near }
    return
  }

  layer = after.marble.layer_at(slot)
  rim = if layer == :front { shape.front } else { shape.back }
  if layer != met.layer { met = Encounter { ..met, side: :unsided, layer } }
  if met.side == :unsided {
    if rim.distance_to(start) <= deepest { return }
    met.side = :near
  }

  if (rim.crossings(start, middle) + rim.crossings(middle, end)) % 2 == 1 {
    met.side = if met.side == :near { :far } else { :near }
  }

  distance = rim.distance_to(end)
  if distance < 1 { @presses += 1 }
  if met.side == :far and distance > deepest {
    @fouls.push("marble {number} passed through piece {slot} in step {@run.time.steps}")
  }
}
