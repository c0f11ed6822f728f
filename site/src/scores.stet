// What a finished test comes to: its figures, and where its marbles stuck.
import json { Json }
import ./bags { Bag, Material }
import ./counts { Counts }
import ./layout { Layout }
import ./ledger { Slot }
import ./marbles { Marble }

const steps_per_tenth = 6

// A marble that's stuck on a bare wall counts under this, in place of its nearest piece.
pub const no_piece: Slot = ledger.most_pieces

// How a marble's go has ended. One that's `waiting` hasn't had it yet.
pub type Fate = waiting | home(steps_run: u32) | spilled | stuck(nearest: Slot)

pub fn Fate.of(marble: Marble, steps_run: u32, nearest: Slot) -> Fate {
  // A stuck marble is never a spill, even one that has yet to be charged.
  claim (result == :spilled) == (marble.place == :tray or marble.has_fallen())
  claim (result == :stuck(nearest)) == (marble.place == :run and not marble.has_fallen())
  claim (result == :home(steps_run)) == (marble.place == :lift and marble.goes == :spent)

  match marble.whereabouts() {
    :run => :stuck(nearest)
    :tray => :spilled
    :lift => if marble.can_be_poured() { :waiting } else { :home(steps_run) }
  }
}

// One whole test of a wall. `ride` is in tenths of a second.
pub data Scorecard {
  wall: Layout,
  bag: Bag,
  material: Material?,
  home: Size,
  spilled: Size,
  stuck: Size,
  ride: Size?,
} where home + spilled + stuck == bag.count and (ride is none) == (home == 0)

pub Scorecard is Json

pub fn Scorecard.score(self) -> Int {
  claim result * @bag.count <= 100 * @home < (result + 1) * @bag.count

  // No run looks perfect while it loses a marble.
  claim (result == 100) == (@spilled == 0 and @stuck == 0)

  @home * 100 / @bag.count
}

pub fn Scorecard.points(self) -> Int {
  claim if @ride is some(tenths) { result * 10 <= @score() * tenths < (result + 1) * 10 }
  claim if @home == 0 { result == 0 }

  @score() * (@ride else return 0) / 10
}

pub fn Scorecard.describe_ride(self) -> Text {
  tenths = @ride else return "–"
  "{(tenths / 10).with_commas()}.{tenths % 10} s"
}

// `stuck` counts the stuck marbles by their nearest piece.
pub data Outcome { card: Scorecard, stuck: Counts }

pub fn Outcome.name_of(self, slot: Slot) -> Text {
  if slot == no_piece { "No piece" } else { @card.wall.name_of(slot) }
}

// The piece that most marbles are stuck by, if any are.
pub fn Outcome.stickiest_piece(self) -> Slot? {
  first = try @stuck.ranking().first()
  if first.slot == no_piece { none } else { first.slot }
}

spec fn steps_home(fate: Fate) -> Int {
  if fate is :home(steps) { steps } else { 0 }
}

// This is none unless the whole bag has had its go.
pub fn Outcome.of(wall: Layout, bag: Bag, material: Material?, fates: [Fate]) -> Outcome? {
  claim (result is none) == (fates.size != bag.count or fates.has(:waiting))
  claim if result is some(outcome) {
    card = outcome.card
    card.wall == wall
      and card.bag == bag
      and card.material == material
      and card.home == fates.count(fate => fate is :home(_))
      and card.spilled == fates.count(fate => fate is :spilled)
      and card.stuck == fates.count(fate => fate is :stuck(_))
      and card.stuck == outcome.stuck.total
  }

  claim if result is some(outcome) {
    every slot: Slot {
      outcome.stuck.by_slot[slot] == fates.count(fate => fate == :stuck(slot))
    }
  }

  // The ride is within half a tenth of the mean.
  claim if result is some(outcome) and outcome.card.ride is some(tenths) {
    (6 * tenths - 3) * outcome.card.home
      <= fates.sum(steps_home)
      < (6 * tenths + 3) * outcome.card.home
  }

  if fates.size != bag.count { return none }

  var home = 0, spilled = 0, steps = 0, stuck = Counts()
  for fate in fates {
    match fate {
      :waiting => return none
      :home(steps_run) => (home, steps) = (home + 1, steps + steps_run)
      :spilled => spilled += 1
      :stuck(nearest) => stuck.add(nearest, 1)
    }
  }

  tenth = home * steps_per_tenth
  ride: Size? = if home == 0 { none } else { (steps + tenth / 2) / tenth }
  Outcome {
    card: Scorecard { wall, bag, material, home, spilled, stuck: stuck.total, ride },
    stuck,
  }
}
