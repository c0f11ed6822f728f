// The test that's under way: which marbles are being poured, and how they've fared.
import ./bags { Bag, Material }
import ./ledger { Ledger }
import ./tally { Census, Tally }

// A real GPU takes some frames to answer, and a test's takes none. So each report passes through
// here on its way back, where a test can hold it up.
pub port Courier {
  carry(spills: Int) within forever -> delivered
}

pub data PromptCourier {}

pub PromptCourier is Courier {
  fn carry(self, _spills: Int) -> Courier.carry { :delivered }
}

pub var bag = Bag.jar
pub var material: Material? = none
pub var is_tray_open = true
pub var is_paused = false
pub var is_slow = false
pub live pace = if @is_paused { 0.0 } else if @is_slow { 0.25 } else { 1.0 }

// This goes up whenever a fresh bag is to be poured.
pub var attempt = 0

pub var census = Census { in_lift: Bag.jar.count }
pub var book = Ledger()
pub var finishes = 0

tested claim @census.on_run + @census.in_lift + @census.in_tray == @bag.count

pub fn pour(chosen_bag: Bag, chosen_material: Material?) {
  (@bag, @material) = (chosen_bag, chosen_material)
  @attempt += 1
  @census = Census { in_lift: chosen_bag.count }
  clear_results()
}

pub fn open_tray(is_open: Bool) { @is_tray_open = is_open }

pub fn toggle_pause() { @is_paused = not @is_paused }

pub fn toggle_slow_motion() { @is_slow = not @is_slow }

// A count that's still on its way back belongs to the old results, so it's dropped too.
pub fn clear_results() {
  record.stop()
  (@book, @finishes) = (Ledger(), 0)
}

pub action record(take counted: Tally) {
  queue if running

  report = await counted.read()
  _ = await Courier.carry(report.spills.sum(spills => Int(spills)))
  @census = report.census
  @finishes += report.finishes
  for slot, spills in report.spills { @book.charge(slot, spills) }
}
