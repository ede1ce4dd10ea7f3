// Proves that a grain has no more detectable tracks than it formed, so that counting them can't
// overflow. None of this is ever run.

import ./crystal { Crystal, Generation }
import ./tracks { count_of, seen_before, seen_in }

// Counts the first `formed` tracks that are of one kind, by dealing the kinds out in turn.
pub spec fn numbered_of_kind(formed: Int, kinds: Int, kind: Int) -> Int {
  claim if formed >= 0 and 0 <= kind < kinds { result == (formed + kinds - 1 - kind) / kinds }

  if formed <= 0 or kinds <= 0 { return 0 }
  numbered_of_kind(formed - 1, kinds, kind) + Int((formed - 1) % kinds == kind)
}

// Counts the first `formed` tracks that are of the first few kinds.
spec fn numbered_below(formed: Int, kinds: Int, few: Int) -> Int {
  claim if formed >= 0 and 0 < kinds == few { result == formed }
  claim if few == 0 { result == 0 }

  if formed <= 0 or kinds <= 0 { return 0 }
  numbered_below(formed - 1, kinds, few) + Int((formed - 1) % kinds < few)
}

proof fn one_more_kind(formed: Int, kinds: Int, kind: Int) {
  claim numbered_below(formed, kinds, kind + 1)
    == numbered_below(formed, kinds, kind) + numbered_of_kind(formed, kinds, kind)

  if formed > 0 { one_more_kind(formed - 1, kinds, kind) }
}

// Each of a generation's tracks is of one kind, so no more can be seen than were formed.
proof fn seen_were_formed(crystal: Crystal, generation: Generation, few: Int) {
  spec kinds = crystal.kinetics.mineral.fresh_lengths.size
  spec end = generation.first + generation.count

  require 0 <= few <= kinds

  claim count_of(seen_in(crystal, generation, few))
    <= numbered_below(end, kinds, few) - numbered_below(generation.first, kinds, few)

  if few > 0 {
    seen_were_formed(crystal, generation, few - 1)
    one_more_kind(end, kinds, few - 1)
    one_more_kind(generation.first, kinds, few - 1)
  }
}

pub proof fn seen_fit_generation(crystal: Crystal, generation: Generation, few: Int) {
  require 0 <= few <= crystal.kinds()

  claim count_of(seen_in(crystal, generation, few)) <= generation.count
  decreases crystal.kinds() - few

  if few < crystal.kinds() {
    seen_fit_generation(crystal, generation, few + 1)
  } else {
    seen_were_formed(crystal, generation, few)
  }
}

// Going through the tracks never finds more than the highest rate forms in the longest time.
pub proof fn seen_can_be_counted(crystal: Crystal, at: Int, few: Int) {
  require 0 <= at < crystal.generations.size and 0 <= few <= crystal.kinds()

  claim count_of(seen_before(crystal, at))
      + count_of(seen_in(crystal, crystal.generations[at], few))
    <= 5_000_000_000_000

  seen_fit_generation(crystal, crystal.generations[at], few)
}
