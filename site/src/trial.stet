// What's under way: which marbles are being poured, whether it's a test, and how they've fared.
import shading { Vec2 }
import widgets/toasts
import ./bags { Bag, Material }
import ./bodies { Time }
import ./bookshelf
import ./ledger { Ledger }
import ./progress { Progress }
import ./scores { Outcome }
import ./tally { Census, Tally }
import ./workshop

// A real GPU takes some frames to answer, and a test's takes none. So each report passes through
// here on its way back, where a test can hold it up.
pub port Courier {
  carry(spills: Int) within forever -> delivered
}

pub data PromptCourier {}

pub PromptCourier is Courier {
  fn carry(self, _spills: Int) -> Courier.carry { :delivered }
}

pub type Phase = playing | testing(Progress) | ended(Outcome)

pub var phase = Phase.playing
pub var bag = Bag.jar
pub var material: Material? = none
pub var is_tray_open = true
pub var is_paused = false
pub var is_slow = false
pub live pace = if @is_paused { 0.0 } else if @is_slow { 0.25 } else { 1.0 }

// While this is on, a tap drops the marble. `drops` has the points that wait for the next frame.
pub var is_dropping = false
pub live can_drop = @bag == :single
var drops: List<Vec2> = []

tested claim @can_drop or not @is_dropping

// This goes up whenever a fresh bag is to be poured.
pub var attempt = 0

pub var census = Census { in_lift: Bag.jar.count }
pub var blame = Ledger()
pub var finishes = 0

tested claim @census.on_run + @census.in_lift + @census.in_tray == @bag.count

// A result is for the wall and the bag that are on show, and agrees with the counts and the blame.
tested claim if @phase is :ended(Outcome { card, .. }) {
  (card.wall, card.bag, card.material) == (workshop.wall, @bag, @material)
    and @census == Census { on_run: card.stuck, in_lift: card.home, in_tray: card.spilled }
    and (@finishes, @blame.spills.total) == (card.home, card.spilled)
}

pub fn pour(chosen_bag: Bag, chosen_material: Material?) {
  (@bag, @material, @phase) = (chosen_bag, chosen_material, :playing)
  if not @can_drop { @is_dropping = false }
  @attempt += 1
  @census = Census { in_lift: chosen_bag.count }
  clear_results()
}

pub fn start_test() {
  if workshop.blocker is not none { return }
  pour(@bag, @material)
  (@phase, @is_paused) = (:testing(Progress(@bag.count)), false)
}

// Leaves a test or its result, for ordinary play.
pub fn call_off() {
  if @phase is not :playing { pour(@bag, @material) }
}

pub fn allows_tick(time: Time) -> Bool {
  match @phase {
    :playing => true
    :testing(progress) => progress.allows_tick(time)
    :ended(_) => false
  }
}

pub live is_test_over = @phase is :testing(progress) and progress.is_over()

pub fn end_test(outcome: Outcome) {
  @phase = :ended(outcome)
  bookshelf.file(outcome.card)
}

pub fn open_tray(is_open: Bool) { @is_tray_open = is_open }

pub fn toggle_pause() { @is_paused = not @is_paused }

pub fn toggle_slow_motion() { @is_slow = not @is_slow }

pub fn toggle_dropping() { @is_dropping = @can_drop and not @is_dropping }

// A test gives its marble one go, from the spout, and the world stands still at its result.
pub fn drop_at(point: Vec2) {
  match @phase {
    :playing => @drops.push(point)
    :testing(_) => toasts.show("The marble can't be dropped during a test")
    :ended(_) => toasts.show("Press Done, and then drop the marble")
  }
}

pub fn take_drops() -> List<Vec2> { replace(edit @drops, []) }

// A count that's still on its way back belongs to the old results, so it's dropped too.
pub fn clear_results() {
  record.stop()
  (@blame, @finishes) = (Ledger(), 0)
}

pub action record(take counted: Tally) {
  queue if running

  report = await counted.read()
  _ = await Courier.carry(report.spills.sum(spills => Int(spills)))
  @census = report.census
  @finishes += report.finishes
  for slot, spills in report.spills { @blame.charge(slot, spills) }
  if edit @phase is :testing(progress) { progress.hear(report) }
}
