// The account of which pieces have spilled marbles.
import ./counts { Counts }

pub const most_pieces = 30
pub const slot_count = most_pieces + 2

// Each piece on the wall has a slot of its own, and two slots are kept for other culprits.
pub type Slot = Int where 0 <= it < slot_count

// This is charged for a marble that spills without touching any piece.
pub const touched_no_piece: Slot = most_pieces

// This is charged for a marble whose last piece was taken down before it landed.
pub const taken_down: Slot = most_pieces + 1

// `spills.by_slot` is the blame, and `spills.total` is what it adds up to.
pub type Ledger { pub readonly spills: Counts }

pub fn Ledger.new() -> Ledger { Ledger { spills: Counts() } }

pub fn Ledger.charge(edit self, slot: Slot, count: u32) {
  claim @spills.by_slot[slot] == old @spills.by_slot[slot] + count
  claim every other in 0..slot_count {
    other == slot or @spills.by_slot[other] == (old @spills.by_slot)[other]
  }

  @spills.add(slot, count)
}

// The piece on the wall that has spilled most, if any has spilled at all.
pub fn Ledger.worst_piece(self) -> Slot? {
  claim (result is none) == every slot in 0..most_pieces { @spills.by_slot[slot] == 0 }
  claim if result is some(worst) {
    worst < most_pieces
      and every slot in 0..most_pieces { @spills.by_slot[slot] <= @spills.by_slot[worst] }
  }

  var leader: Slot = 0
  for slot in 0..most_pieces {
    if @spills.by_slot[slot] > @spills.by_slot[leader] { leader = slot }
  }

  if @spills.by_slot[leader] > 0 { leader } else { none }
}

pub fn Ledger.describe_share(self, slot: Slot) -> Text {
  "{@spills.by_slot[slot].with_commas()} of {@spills.total.with_noun("spill")}"
}
