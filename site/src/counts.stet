// A number of marbles for each slot, such as those that spilled from it or those that stuck by it.
import ./ledger { Slot, slot_count }

pub type Counts { pub readonly by_slot: List<Int>, pub readonly total: Int = 0 }
  where by_slot.size == slot_count
  claim @by_slot.sum() == @total
  claim every count in @by_slot { count >= 0 }

pub fn Counts.new() -> Counts { Counts { by_slot: List.filled(slot_count, 0) } }

pub fn Counts.add(edit self, slot: Slot, count: u32) {
  claim @by_slot[slot] == old @by_slot[slot] + count
  claim every other in 0..slot_count { other == slot or @by_slot[other] == (old @by_slot)[other] }

  @by_slot[slot] += count
  @total += count
}

pub data Share { key slot: Slot, count: Int }

// Each slot that has any marbles, most first, and the lower slot first on a tie.
pub fn Counts.ranking(self) -> List<Share> {
  claim result.sum(share => share.count) == @total
  claim every share in result { share.count == @by_slot[share.slot] and share.count > 0 }
  claim every k in 1..result.size { result[k - 1].count >= result[k].count }

  // No slot has more than the one that's listed first.
  claim if result.size > 0 {
    every slot in 0..slot_count { @by_slot[slot] <= result[0].count }
  }

  var shares = List<Share>()
  for slot, count in @by_slot {
    invariant shares.sum(share => share.count) == @by_slot[..slot].sum()
    invariant every done in 0..slot {
      @by_slot[done] == 0 or any share in shares { share.count == @by_slot[done] }
    }

    if count > 0 { shares.push(Share { slot, count }) }
  }

  shares.sort_by(share => -share.count)
  shares
}
