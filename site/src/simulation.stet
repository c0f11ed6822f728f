// A bag of marbles on a run. The marbles stay on the GPU, and each loop here runs there.
import gpu
import shading { Vec2, vec2 }
import ./bags { Bag, Material }
import ./bodies { Body, Time, ticks_per_step }
import ./bottle
import ./contacts
import ./crowd { Crowd, Knock }
import ./hinges
import ./layout { Layout }
import ./ledger { Slot }
import ./lift { Seat, Timetable }
import ./marbles { Marble, Place }
import ./mounts { Feedback }
import ./rig { Rig }
import ./scores { Fate, Outcome }
import ./stopwatch { Stopwatch }
import ./tally { Tally }
import ./tracks { Track }

// `queued` is a single counter of the seats that are taken in the lift, and `tickets` has its value
// for each marble that's boarding. `pouring` counts the marbles in the row that's being poured.
// Only a test has a `watch`.
pub type Simulation {
  pub readonly bag: Bag,
  material: Material?,
  pub readonly bodies: gpu.Buffer<Body>,
  pub readonly hung: Layout,
  pub readonly rig: Rig,
  pub readonly timetable: Timetable,
  pub readonly time: Time = Time {},
  pub is_tray_open: Bool,
  is_blocked: Bool,
  crowd: Crowd,
  feedback: gpu.Buffer<Feedback>,
  queued: gpu.Buffer<u32>,
  tickets: gpu.Buffer<u32?>,
  pouring: gpu.Buffer<u32>,
  outcomes: gpu.Buffer<u32>,
  watch: Stopwatch?,
}

// In a test, each marble has one go, and the tray starts shut.
pub fn Simulation.new(
  wall: Layout,
  bag: Bag,
  material: Material?,
  is_test: Bool = false,
) -> Simulation {
  // A new bag is tipped straight into the bottle.
  all = List.filled_by(bag.count, k => Body {
    marble: Marble(is_test: is_test),
    number: u32(k),
    material: bag.material_of(k, material),
    seat: Seat { ahead: u32(k), ridden: lift.ride_steps },
  })

  Simulation {
    bag,
    material,
    bodies: gpu.Buffer.of(all),
    timetable: Timetable(bag),
    crowd: Crowd(bag.count, bag.radius),
    hung: wall,
    is_tray_open: not is_test,
    is_blocked: bottle.blocker(wall) is not none,
    rig: Rig(wall),
    feedback: rig.no_feedback(),
    queued: gpu.Buffer.of([u32(bag.count)]),
    tickets: gpu.Buffer<u32?>.filled(bag.count, none),
    pouring: gpu.Buffer.of([u32(0)]),
    outcomes: tally.no_outcomes(),
    watch: if is_test { Stopwatch(bag.count) } else { none },
  }
}

// Brings the pieces into line with a changed layout. While time stands still, they can't glide.
pub fn Simulation.rearrange(edit self, wall: Layout, can_glide: Bool = true) {
  require @watch is none  // A test is of one wall.

  @end_runs(is_lift_working: false)

  // A hand changes one piece at a time. If more have changed, they're the pieces of another run,
  // even where one is of the same kind as the last in its slot.
  var changes = 0
  for slot, entry in wall.slots {
    if entry != @hung.slots[slot] { changes += 1 }
  }

  for slot, entry in wall.slots {
    before = @hung.slots[slot]
    if entry == before { continue }

    is_replaced = changes > 1 or entry?.kind != before?.kind
    if can_glide
        and not is_replaced
        and entry is some(piece)
        and before is some(was)
        and piece.has_shape_of(was) {
      @rig.steer(slot, piece)
    } else {
      // A piece that's taken down just lets its marbles fall.
      if entry?.kind == before?.kind { @clear_around(slot) }
      @rig.rehang(slot, entry)
      if entry is not none { @clear_around(slot) }
    }

    if is_replaced { @bodies.each((_, edit body) => body.marble.forget(slot)) }
  }

  (@hung, @is_blocked) = (wall, bottle.blocker(wall) is not none)
}

// Sends back to the lift each marble that's in or beside a piece, unless that's off the wall.
fn Simulation.clear_around(edit self, slot: Slot) {
  @hand_out_tickets((body, wall) => {
    is_in_way = wall.mounts.items()[slot].is_on_wall() and wall.is_around(slot, body.position())
    is_in_way and body.marble.can_be_sent_back()
  })

  @bodies.each((k, edit body) => {
    ticket = @tickets.items()[k] else return
    body.marble.send_back()
    body.seat = Seat { ahead: ticket }
  })
}

// Gives each marble that needs a seat in the lift a ticket for the back of the queue.
fn Simulation.hand_out_tickets(edit self, needs_seat: pure fn(Body, Rig) -> Bool) {
  @queued.scatter_and_fetch_into(
    edit @tickets,
    (a, b) => a +% b,
    k => if needs_seat(@bodies.items()[k], @rig) { (0, 1) } else { none },
  )
}

// Lets a lone marble go at a point, if it fits there. The result's one item says whether it did.
pub fn Simulation.drop_at(edit self, point: Vec2) -> gpu.Buffer<Bool> {
  require @bag == :single
  claim identical(@hung, old @hung) and identical(@rig, old @rig)

  // A marble that has just fallen has spilled, though it's picked up before the next step.
  @end_runs(is_lift_working: false)

  var dropped = gpu.Buffer.filled(@bodies.size, false)
  radius = @bag.radius
  @bodies.edit_items((edit all) => dropped.edit_items((edit answers) => {
    drop_each(edit all, edit answers, point, radius, @rig)
  }))

  // It gives up its seat in the lift, or next time it would wait behind itself for ever.
  @queued.each((_, edit queued) => if dropped.items()[0] { queued = 0 })
  dropped
}

fn drop_each(edit all: [Body], edit dropped: [Bool], point: Vec2, radius: F32, wall: Rig) {
  claim every k in 0..all.size {
    if dropped[k] { all[k].is_let_go_at(point) } else { identical(all[k], (old all)[k]) }
  }

  gpu.each_index(all.size, k => {
    dropped[k] = wall.has_room_at(point, radius) and all[k].drop_at(point)
    if dropped[k] { contacts.enter_loops(edit all[k], wall) }
  })
}

pub fn Simulation.take_tally(edit self) -> Tally {
  Tally(@bodies, replace(edit @outcomes, tally.no_outcomes()), @time, @watch)
}

// What a test comes to, if it ends now.
pub fn Simulation.read_outcome(self) -> Outcome? {
  watch = try @watch
  var fates = gpu.Buffer.filled(@bodies.size, Fate.waiting)
  fates.each((k, edit fate) => {
    body = @bodies.items()[k]
    fate = Fate.of(
      body.marble,
      watch.steps_run(k),
      @rig.nearest_piece(body.position()) else scores.no_piece,
    )
  })

  Outcome.of(@hung, @bag, @material, await fates.read())
}

// Moves everything on by a sixtieth of a second.
pub fn Simulation.step(edit self) {
  for _ in 0..ticks_per_step { @tick() }
}

// Begins the next step, unless one is under way.
pub fn Simulation.begin_step(edit self) {
  if @time.ticks_left > 0 { return }

  @end_runs(is_lift_working: true)
  @count_row()
  @call_riders()
  @ready_marbles()
  @shorten_queue()
  @rig.remount()
  @time = Time { steps: @time.steps +% 1, ticks_left: ticks_per_step }
}

// Pieces and marbles take turns to move, so each is checked against the other standing still.
pub fn Simulation.tick(edit self) {
  @begin_step()
  @move_marbles()
  @rig.tick(edit @feedback, hinges.counterweight(@bag.count))
  @time.ticks_left -= 1
  if @time.ticks_left > 0 { return }
  if edit @watch is some(watch) { watch.observe(@bodies, @time.steps) }
}

// Counts each marble that has spilled, or is about to board the lift from the run.
fn Simulation.end_runs(edit self, is_lift_working: Bool) {
  @bodies.edit_items((edit all) => @outcomes.edit_items((edit outcomes) => {
    count_outcomes(edit all, edit outcomes, @rig.tracks.items(), is_lift_working)
  }))
}

spec fn falls_from(slot: Int, all: [Body]) -> Int {
  all.count(body => body.marble.has_fallen() and body.marble.last_touched == slot)
}

fn count_outcomes(edit all: [Body], edit outcomes: [u32], wall: [Track], is_lift_working: Bool) {
  spec was = old all

  // Each fall is charged once, to the last piece touched, and nothing else is charged.
  claim every slot in 0..ledger.slot_count {
    if slot < outcomes.size {
      outcomes[slot] == ((old outcomes)[slot] + falls_from(slot, was)) % 0x1_0000_0000
    }
  }

  claim every k in 0..all.size {
    all[k].marble.place
      == (if was[k].marble.has_fallen() { Place.tray } else { was[k].marble.place })
  }

  gpu.each_index(all.size, k => {
    is_home = is_lift_working and all[k].marble.can_board(is_tray_open: false, wall: wall)
    outcome: Int = if is_home { tally.home } else { all[k].marble.spill() else return }
    gpu.combine_at(edit outcomes, outcome, 1, (a, b) => a +% b)
  })
}

// Counts the marbles that are to be poured in this step. While the bottle is blocked the beat
// stands still, so no rows are saved up.
fn Simulation.count_row(edit self) {
  row_size: u32 = if @is_blocked { 0 } else { @timetable.step() }
  @pouring.each((_, edit count) => count = 0)
  @pouring.scatter(
    @bodies.size,
    (a, b) => a +% b,
    k => {
      body = @bodies.items()[k]
      is_ready = body.marble.can_be_poured() and body.seat.is_ready(row_size)
      if is_ready and not @rig.lingers_in_bottle() { (0, 1) } else { none }
    },
  )
}

// Gives tickets to the marbles that are at the lift's openings, and to those in the way of a piece
// that's about to come off the wall or be hung again.
fn Simulation.call_riders(edit self) {
  is_tray_open = @is_tray_open
  @hand_out_tickets((body, wall) => {
    body.marble.can_board(is_tray_open, wall.tracks.items())
      or (body.marble.can_be_sent_back() and wall.will_remount_at(body.position()))
  })
}

// Each marble takes any seat that it has a ticket for. Then it rides the lift if it's there, and
// otherwise has its layers set at the loops. These share one pass, since each pass over a flood
// takes time.
fn Simulation.ready_marbles(edit self) {
  (timetable, is_tray_open, steps) = (@timetable, @is_tray_open, @time.steps)
  @bodies.each((k, edit body) => {
    if @tickets.items()[k] is some(ticket) { take_seat(edit body, ticket, is_tray_open, @rig) }
    if body.marble.place != :lift {
      contacts.follow_loops(edit body, timetable.radius, @rig)
    } else if body.seat.step(@pouring.items()[0]) {
      pour_from_spout(edit body, timetable, steps, @rig)
    }
  })
}

// A marble that has a ticket but can't board is in a piece's way, so it's sent back.
fn take_seat(edit body: Body, ticket: u32, is_tray_open: Bool, wall: Rig) {
  if not body.marble.board(is_tray_open, wall.tracks.items()) { body.marble.send_back() }
  body.seat = Seat { ahead: ticket }
}

fn pour_from_spout(edit body: Body, timetable: Timetable, steps: u32, wall: Rig) {
  // No two marbles leave the spout in quite the same way.
  wobble = shading.random(steps *% 64 +% body.seat.ahead) * 6 - 3
  body.pour(
    timetable.outlet(body.seat.ahead),
    vec2(wobble, lift.pouring_speed),
    wall.tracks.items(),
  )
}

// The row that has been poured gives up its seats.
fn Simulation.shorten_queue(edit self) {
  @queued.each((_, edit queued) => queued = queued -% @pouring.items()[0])
}

fn Simulation.move_marbles(edit self) {
  radius = @bag.radius
  @crowd.jostle(@bodies)
  @bodies.edit_items((edit all) => @feedback.edit_items((edit feedback) => {
    roll_each(edit all, edit feedback, @crowd.knocks.items(), radius, @rig)
  }))
}

// Whether each of the first `count` pieces is held, if the marble objects to its move.
spec fn is_heard(marble: Marble, wall: [Track], feedback: [Feedback], count: Int) -> Bool {
  every slot in 0..count {
    if marble.place != :lift and marble.objects_to(wall, slot) {
      slot < feedback.size and feedback[slot].holds > 0
    }
  }
}

// This joins what `roll_each` claims to what the rig's tick does. Once the marbles have been heard,
// a piece that obeys carries no wire over any of them.
pub proof fn no_piece_sweeps_a_marble(
  marble: Marble,
  wall: [Track],
  feedback: [Feedback],
  slot: Size,
  moved: Track,
) {
  require slot < wall.size == feedback.size and marble.place != :lift
  require is_heard(marble, wall, feedback, wall.size)
  require moved.has_obeyed(wall[slot], feedback[slot].holds > 0)
  claim moved.has_spared(wall[slot], marble.spot, marble.layer_at(slot))
}

fn roll_each(edit all: [Body], edit feedback: [Feedback], knocks: [Knock], radius: F32, wall: Rig) {
  spec rails = wall.tracks.items()
  claim every k in 0..all.size { all[k].marble.has_rolled_from((old all)[k].marble, rails) }

  // A piece is held whenever a marble objects.
  claim every k in 0..all.size { is_heard(all[k].marble, rails, feedback, rails.size) }

  gpu.each_index(all.size, k => {
    invariant every done in 0..k { is_heard(all[done].marble, rails, feedback, rails.size) }

    if all[k].marble.place == :lift { return }

    var body = all[k]
    body.velocity += knocks[k].velocity
    body.spin += knocks[k].spin
    body.fall()
    kick = contacts.roll(edit body, radius, wall)
    all[k] = body

    torque = i32(kick.torque.round().to_int_clamped(-1_000_000_000, 1_000_000_000))
    if torque != 0 {
      gpu.combine_at(edit feedback, kick.slot, Feedback { torque }, (a, b) => a.plus(b))
    }

    var unchecked: Size = 0
    loop {
      invariant every done in 0..k { is_heard(all[done].marble, rails, feedback, rails.size) }
      invariant unchecked <= rails.size and is_heard(body.marble, rails, feedback, unchecked)

      slot = body.marble.next_objection(wall.tracks.items(), unchecked) else break
      gpu.combine_at(edit feedback, slot, Feedback { holds: 1 }, (a, b) => a.plus(b))
      unchecked = slot + 1
    }
  })
}
