// Which of a grain's tracks are detectable, and how long they are.

import ./counting { numbered_of_kind, seen_fit_generation }
import ./crystal { Crystal, Generation }
import ./fading { whole }
import ./units { Age, Length, Nanometers }

// The tracks of one generation that have the same length, in nanometers.
pub data Tracks { period: Size, formed_at: Age, length: Length, count: Size }

pub spec fn count_of(all: [Tracks]) -> Int { all.sum(tracks => tracks.count) }

// Whether they formed in the grain's source.
pub fn Tracks.is_inherited(self) -> Bool { @formed_at < 0 }

// A longer track is likelier to cross a polished surface or be reached by the etchant, so each
// measurement weighs a track by its length.
pub fn Tracks.weight(self) -> F64 { F64(@count) * F64(@length) }

// Returns a generation's tracks that began with the fresh length at index `kind`.
pub fn tracks_of_kind(generation: Generation, fresh_lengths: [Nanometers], kind: Size) -> Tracks {
  require kind < fresh_lengths.size

  claim result.period == generation.period and result.formed_at == generation.formed_at
  claim result.length == fresh_lengths[kind] * generation.fade.retained / 1000
  claim result.count
    == numbered_of_kind(generation.first + generation.count, fresh_lengths.size, kind)
      - numbered_of_kind(generation.first, fresh_lengths.size, kind)

  // Track n is of kind n % kinds, so (n + later_kinds) / kinds of the tracks before it are of this
  // one.
  kinds = fresh_lengths.size
  later_kinds = kinds - 1 - kind
  end = generation.first + generation.count
  Tracks {
    period: generation.period,
    formed_at: generation.formed_at,
    length: fresh_lengths[kind] * generation.fade.retained / whole,
    count: (end + later_kinds) / kinds - (generation.first + later_kinds) / kinds,
  }
}

// Returns a generation's tracks of one kind, if it has any and they're long enough to see.
pub fn detectable(crystal: Crystal, generation: Generation, kind: Size) -> Tracks? {
  require kind < crystal.kinds()

  mineral = crystal.kinetics.mineral
  tracks = tracks_of_kind(generation, mineral.fresh_lengths, kind)
  if tracks.count > 0 and tracks.length >= mineral.detection_limit { tracks } else { none }
}

// A generation's detectable tracks of the first few kinds.
pub spec fn seen_in(crystal: Crystal, generation: Generation, few: Int) -> [Tracks] {
  claim every tracks in result {
    any kind in 0..min(few, crystal.kinds()) { detectable(crystal, generation, kind) == tracks }
  }

  claim if few <= crystal.kinds() {
    every kind in 0..few {
      if detectable(crystal, generation, kind) is some(tracks) { result.has(tracks) }
    }
  }

  if not 0 < few <= crystal.kinds() { return [] }
  earlier = seen_in(crystal, generation, few - 1)
  if detectable(crystal, generation, few - 1) is some(last) { earlier + [last] } else { earlier }
}

// The detectable tracks of the first few generations.
pub spec fn seen_before(crystal: Crystal, few: Int) -> [Tracks] {
  spec done = crystal.generations[..few.clamp(0, crystal.generations.size)]

  claim if few <= crystal.generations.size {
    count_of(result) == done.sum(each => count_of(seen_in(crystal, each, crystal.kinds())))
      and count_of(result) <= done.sum(each => each.count)
  }

  claim every tracks in result {
    any generation in done { seen_in(crystal, generation, crystal.kinds()).has(tracks) }
  }

  claim if few <= crystal.generations.size {
    every generation in done {
      every tracks in seen_in(crystal, generation, crystal.kinds()) { result.has(tracks) }
    }
  }

  if not 0 < few <= crystal.generations.size { return [] }
  proof seen_fit_generation(crystal, crystal.generations[few - 1], crystal.kinds())

  seen_before(crystal, few - 1) + seen_in(crystal, crystal.generations[few - 1], crystal.kinds())
}

// The tracks that a microscope would show, oldest first. Only claims may list them all, since there
// can be an entry for each step and each fresh length.
pub spec fn detectable_tracks(crystal: Crystal) -> [Tracks] {
  spec fresh = crystal.kinetics.mineral.fresh_lengths
  spec limit = crystal.kinetics.mineral.detection_limit

  // Only the grain's own detectable tracks are listed.
  claim every tracks in result {
    tracks.count > 0 and tracks.length >= limit and any generation in crystal.generations {
      any kind in 0..fresh.size { tracks == tracks_of_kind(generation, fresh, kind) }
    }
  }

  // All of them are.
  claim every generation in crystal.generations {
    every kind in 0..fresh.size {
      tracks = tracks_of_kind(generation, fresh, kind)
      if tracks.count > 0 and tracks.length >= limit { result.has(tracks) }
    }
  }

  // None is listed twice.
  claim count_of(result)
    == crystal.generations.sum(each => count_of(seen_in(crystal, each, fresh.size)))

  // No more are listed than were formed, which is at most the highest rate for the longest time.
  claim count_of(result) <= crystal.generations.sum(each => each.count)
  claim count_of(result) <= 5_000_000_000_000

  seen_before(crystal, crystal.generations.size)
}

// **No track lengthens or returns,** as a microscope sees it. Whatever is detectable now is either
// new, or was detectable before and at least as long.
pub proof fn no_track_lengthens_or_returns(before: Crystal, after: Crystal) {
  require after.has_only_faded_since(before)

  claim every now in detectable_tracks(after) {
    now.formed_at >= before.age or any was in detectable_tracks(before) {
      was.period == now.period
        and was.formed_at == now.formed_at
        and was.count == now.count
        and was.length >= now.length
    }
  }
}
