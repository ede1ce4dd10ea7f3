// Proves that a grain has no more detectable tracks than it formed, so that counting them can't
// overflow. None of this is ever run.

import ./crystal { Crystal, Generation }
import ./stated
import ./tracks { count_of, detectable_before, detectable_in }

// Counts the first `formed` tracks that take one turn, by dealing them out one by one.
pub spec fn numbered_of_turn(formed: Int, turns: Int, turn: Int) -> Int {
  claim if formed >= 0 and 0 <= turn < turns { result == (formed + turns - 1 - turn) / turns }

  if formed <= 0 or turns <= 0 { return 0 }
  numbered_of_turn(formed - 1, turns, turn) + Int((formed - 1) % turns == turn)
}

// Counts the first `formed` tracks that take the first few turns.
spec fn numbered_below(formed: Int, turns: Int, few: Int) -> Int {
  claim if formed >= 0 and 0 < turns == few { result == formed }
  claim if few == 0 { result == 0 }

  if formed <= 0 or turns <= 0 { return 0 }
  numbered_below(formed - 1, turns, few) + Int((formed - 1) % turns < few)
}

proof fn one_more_turn(formed: Int, turns: Int, turn: Int) {
  claim numbered_below(formed, turns, turn + 1)
    == numbered_below(formed, turns, turn) + numbered_of_turn(formed, turns, turn)

  if formed > 0 { one_more_turn(formed - 1, turns, turn) }
}

// Each of a generation's tracks takes one turn, so no more are detectable than were formed.
proof fn detectable_were_formed(crystal: Crystal, generation: Generation, few: Int) {
  spec turns = crystal.kinetics.mineral.fresh_lengths.size
  spec end = generation.first + generation.count

  require 0 <= few <= turns

  claim count_of(detectable_in(crystal, generation, few))
    <= numbered_below(end, turns, few) - numbered_below(generation.first, turns, few)

  if few > 0 {
    detectable_were_formed(crystal, generation, few - 1)
    one_more_turn(end, turns, few - 1)
    one_more_turn(generation.first, turns, few - 1)
  }
}

pub proof fn detectable_fit_generation(crystal: Crystal, generation: Generation, few: Int) {
  require 0 <= few <= crystal.turns()

  claim count_of(detectable_in(crystal, generation, few)) <= generation.count
  decreases crystal.turns() - few

  if few < crystal.turns() {
    detectable_fit_generation(crystal, generation, few + 1)
  } else {
    detectable_were_formed(crystal, generation, few)
  }
}

// Going through the tracks never finds more than the highest rate forms in the longest time.
pub proof fn detectable_can_be_counted(crystal: Crystal, at: Int, few: Int) {
  require 0 <= at < crystal.generations.size and 0 <= few <= crystal.turns()

  claim count_of(detectable_before(crystal, at))
      + count_of(detectable_in(crystal, crystal.generations[at], few))
    <= stated.most_tracks_in_a_grain

  detectable_fit_generation(crystal, crystal.generations[at], few)
}
