// Which of a grain's tracks are detectable, and how long they are.
//
// A grain's tracks take its mineral's fresh lengths in turn. A *turn* is an index into that list,
// so with `turns` lengths, track n takes the one at n % turns.

import ./counting { detectable_fit_generation, numbered_of_turn }
import ./crystal { Crystal, Generation }
import ./fading { whole }
import ./stated
import ./units { Age, Length, Nanometers }

// The tracks of one generation that have the same length, in nanometers.
pub data Tracks { period: Size, formed_at: Age, length: Length, count: Size }

pub spec fn count_of(all: [Tracks]) -> Int { all.sum(tracks => tracks.count) }

// Whether they formed in the grain's source.
pub fn Tracks.is_inherited(self) -> Bool { @formed_at < 0 }

// A longer track is likelier to cross a polished surface or be reached by the etchant, so each
// measurement weighs a track by its length.
pub fn Tracks.weight(self) -> F64 { F64(@count) * F64(@length) }

// Returns a generation's tracks that began with the fresh length of one turn.
pub fn tracks_of_turn(generation: Generation, fresh_lengths: [Nanometers], turn: Size) -> Tracks {
  require turn < fresh_lengths.size

  claim result.period == generation.period and result.formed_at == generation.formed_at
  claim result.length == fresh_lengths[turn] * generation.fade.retained / stated.whole_length
  claim result.count
    == numbered_of_turn(generation.first + generation.count, fresh_lengths.size, turn)
      - numbered_of_turn(generation.first, fresh_lengths.size, turn)

  // Of the first n tracks, (n + later_turns) / turns took this turn.
  turns = fresh_lengths.size
  later_turns = turns - 1 - turn
  end = generation.first + generation.count
  Tracks {
    period: generation.period,
    formed_at: generation.formed_at,
    length: fresh_lengths[turn] * generation.fade.retained / whole,
    count: (end + later_turns) / turns - (generation.first + later_turns) / turns,
  }
}

// Returns a generation's tracks of one turn, if it has any and they're long enough to detect.
pub fn detectable(crystal: Crystal, generation: Generation, turn: Size) -> Tracks? {
  require turn < crystal.turns()

  mineral = crystal.kinetics.mineral
  tracks = tracks_of_turn(generation, mineral.fresh_lengths, turn)
  if tracks.count > 0 and tracks.length >= mineral.detection_limit { tracks } else { none }
}

// A generation's detectable tracks of the first few turns.
pub spec fn detectable_in(crystal: Crystal, generation: Generation, few: Int) -> [Tracks] {
  claim every tracks in result {
    any turn in 0..min(few, crystal.turns()) { detectable(crystal, generation, turn) == tracks }
  }

  claim if few <= crystal.turns() {
    every turn in 0..few {
      if detectable(crystal, generation, turn) is some(tracks) { result.has(tracks) }
    }
  }

  if not 0 < few <= crystal.turns() { return [] }
  earlier = detectable_in(crystal, generation, few - 1)
  if detectable(crystal, generation, few - 1) is some(last) { earlier + [last] } else { earlier }
}

// The detectable tracks of the first few generations.
pub spec fn detectable_before(crystal: Crystal, few: Int) -> [Tracks] {
  spec done = crystal.generations[..few.clamp(0, crystal.generations.size)]

  claim if few <= crystal.generations.size {
    count_of(result) == done.sum(each => count_of(detectable_in(crystal, each, crystal.turns())))
      and count_of(result) <= done.sum(each => each.count)
  }

  claim every tracks in result {
    any generation in done {
      detectable_in(crystal, generation, crystal.turns()).has(tracks)
    }
  }

  claim if few <= crystal.generations.size {
    every generation in done {
      every tracks in detectable_in(crystal, generation, crystal.turns()) { result.has(tracks) }
    }
  }

  if not 0 < few <= crystal.generations.size { return [] }
  proof detectable_fit_generation(crystal, crystal.generations[few - 1], crystal.turns())

  detectable_before(crystal, few - 1)
    + detectable_in(crystal, crystal.generations[few - 1], crystal.turns())
}

// All of a grain's detectable tracks, oldest first. Only claims may list them all, since there
// can be an entry for each step and each fresh length.
pub spec fn detectable_tracks(crystal: Crystal) -> [Tracks] {
  spec fresh = crystal.kinetics.mineral.fresh_lengths
  spec limit = crystal.kinetics.mineral.detection_limit

  // Only the grain's own detectable tracks are listed.
  claim every tracks in result {
    tracks.count > 0 and tracks.length >= limit and any generation in crystal.generations {
      any turn in 0..fresh.size { tracks == tracks_of_turn(generation, fresh, turn) }
    }
  }

  // All of them are.
  claim every generation in crystal.generations {
    every turn in 0..fresh.size {
      tracks = tracks_of_turn(generation, fresh, turn)
      if tracks.count > 0 and tracks.length >= limit { result.has(tracks) }
    }
  }

  // None is listed twice.
  claim count_of(result)
    == crystal.generations.sum(each => count_of(detectable_in(crystal, each, fresh.size)))

  // No more are listed than were formed, which is at most the highest rate for the longest time.
  claim count_of(result) <= crystal.generations.sum(each => each.count)
  claim count_of(result) <= stated.most_tracks_in_a_grain

  detectable_before(crystal, crystal.generations.size)
}

// **No track lengthens or returns.** Whatever is detectable now is either new, or was detectable
// before and at least as long.
pub proof fn no_track_lengthens_or_returns(before: Crystal, after: Crystal) {
  require after.has_only_faded_since(before)

  claim every now in detectable_tracks(after) {
    now.formed_at >= before.age or any was in detectable_tracks(before) {
      was.period == now.period
        and was.formed_at == now.formed_at
        and was.count == now.count
        and was.length >= now.length
    }
  }
}
