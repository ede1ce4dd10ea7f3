// The order in which a grain's tracks take a mineral's fresh lengths. However few tracks a grain
// has, they should be a fair draw from the list.

import ./units { Nanometers }

// Returns the lengths in the order that tracks take them. The middle one comes first. After it, the
// longer half and the shorter half take turns, and each half is dealt in the same way.
pub fn deal(lengths: [Nanometers]) -> List<Nanometers> {
  rising = lengths.sorted()
  var ranks = List.filled_by(rising.size, rank => rank)
  ranks.sort_by(rank => turn_of(rank, rising.size))
  ranks.map(rank => rising[rank])
}

// Returns how many of `count` entries are dealt before the one that has `rank` shorter than it.
fn turn_of(rank: Size, count: Size) -> Int {
  // The entry is among those from `low` up to `high`, which get every `stride`th turn from `turn`.
  var low = 0, high = count, turn = 0, stride = 1
  loop {
    middle = (low + high - 1) / 2
    if rank == middle { return turn }
    if rank > middle {
      (low, turn) = (middle + 1, turn + stride)
    } else {
      (high, turn) = (middle, turn + 2 * stride)
    }

    stride *= 2
  }
}
