// The account of which pieces have spilled marbles.

pub const most_pieces = 30
pub const slot_count = most_pieces + 2

// Each piece on the wall has a slot of its own, and two slots are kept for other culprits.
pub type Slot = Int where 0 <= it < slot_count

// This is charged for a marble that spills without touching any piece.
pub const touched_no_piece: Slot = most_pieces

// This is charged for a marble whose last piece was taken down before it landed.
pub const taken_down: Slot = most_pieces + 1

pub data Share { key slot: Slot, spills: Int }

pub type Ledger { pub readonly blame: List<Int>, pub readonly spills: Int = 0 }
  where blame.size == slot_count
  claim @blame.sum() == @spills
  claim every charged in @blame { charged >= 0 }

pub fn Ledger.new() -> Ledger { Ledger { blame: List.filled(slot_count, 0) } }

pub fn Ledger.charge(edit self, slot: Slot, spills: u32) {
  claim @blame[slot] == old @blame[slot] + spills
  claim every other in 0..slot_count { other == slot or @blame[other] == (old @blame)[other] }

  @blame[slot] += spills
  @spills += spills
}

// Each piece that has spilled anything, worst first.
pub fn Ledger.ranking(self) -> List<Share> {
  claim result.sum(share => share.spills) == @spills
  claim every share in result { share.spills == @blame[share.slot] and share.spills > 0 }
  claim every k in 1..result.size { result[k - 1].spills >= result[k].spills }

  // No piece is ever named as the worst while another has spilled more.
  claim if result.size > 0 {
    every slot in 0..slot_count { @blame[slot] <= result[0].spills }
  }

  var shares = List<Share>()
  for slot, spills in @blame {
    invariant shares.sum(share => share.spills) == @blame[..slot].sum()
    invariant every done in 0..slot {
      @blame[done] == 0 or any share in shares { share.spills == @blame[done] }
    }

    if spills > 0 { shares.push(Share { slot, spills }) }
  }

  shares.sort_by(share => -share.spills)
  shares
}

// The piece on the wall that has spilled most, if any has spilled at all.
pub fn Ledger.worst_piece(self) -> Slot? {
  claim (result is none) == every slot in 0..most_pieces { @blame[slot] == 0 }
  claim if result is some(worst) {
    worst < most_pieces and every slot in 0..most_pieces { @blame[slot] <= @blame[worst] }
  }

  var leader: Slot = 0
  for slot in 0..most_pieces {
    if @blame[slot] > @blame[leader] { leader = slot }
  }

  if @blame[leader] > 0 { leader } else { none }
}

pub fn Ledger.describe_share(self, slot: Slot) -> Text {
  "{@blame[slot].with_commas()} of {@spills.with_noun("spill")}"
}
