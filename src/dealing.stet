// The order in which a grain's tracks take a mineral's fresh lengths. However few tracks a grain
// has, they should be a fair draw from the list.

import ./units { Nanometers }

// Returns the lengths in the order that tracks take them. The middle one comes first. After it, the
// longer half and the shorter half take turns, and each half is dealt in the same way.
pub fn deal(lengths: [Nanometers]) -> List<Nanometers> {
  // Each entry is dealt once, and the middle one is first.
  claim is_permutation(result, lengths)
  claim if lengths.size > 0 { result[0] == lengths.sorted()[(lengths.size - 1) / 2] }

  rising = lengths.sorted()
  var ranks = List.filled_by(rising.size, rank => rank)
  spec in_order = ranks
  ranks.sort_by(rank => turn_of(rank, rising.size))

  // The ranks gave each entry once before they were reordered, so they still do.
  prove in_order.map(rank => rising[rank]) == rising
  ranks.map(rank => rising[rank])
}

// Returns how many of `count` entries are dealt before the one that has `rank` shorter than it.
fn turn_of(rank: Size, count: Size) -> Int {
  proved require rank < count

  claim result >= 0 and (result == 0) == (rank == (count - 1) / 2)

  // The entry is among those from `low` up to `high`, which get every `stride`th turn from `turn`.
  var low = 0, high = count, turn = 0, stride = 1
  loop {
    invariant 0 <= low <= rank < high <= count and turn >= 0 and 1 <= stride <= 2 * count
    invariant turn + (high - low - 1) * stride < count
    decreases high - low

    middle = (low + high - 1) / 2
    if rank == middle { return turn }
    if rank > middle {
      (low, turn) = (middle + 1, turn + stride)
    } else {
      (high, turn) = (middle, turn + 2 * stride)
    }

    stride *= 2
  }
}

// **A list's order makes no difference.**
pub proof fn order_is_ignored(a: [Nanometers], b: [Nanometers]) {
  require is_permutation(a, b)

  claim deal(a) == deal(b)

  permutation_sorted(a.sorted(), b.sorted(), (x, y) => x < y)
}
