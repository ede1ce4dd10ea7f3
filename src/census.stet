// What some detectable tracks add up to. A sample can have one kind of track for each grain, step
// and fresh length, which is too many to list, so a reading sums them up as it goes through them.

import ./crystal { Crystal, Tracks }
import ./histogram { is_longest }
import ./units { Length }

pub data Census {
  count: Int = 0,
  inherited: Int = 0,

  // The sum of the tracks' weights, and of their weights times their lengths.
  weight: F64 = 0.0,
  weighted_length: F64 = 0.0,
  longest: Length? = none,

  // Of those that are equally old, this has the lowest period.
  oldest: Tracks? = none,
}

pub spec fn count_inherited(all: [Tracks]) -> Int {
  all.sum(tracks => if tracks.formed_at < 0 { tracks.count } else { 0 })
}

pub spec fn Census.is_of(self, all: [Tracks]) -> Bool {
  @count == all.sum(tracks => tracks.count)
    and @inherited == count_inherited(all)
    and 0 <= @inherited <= @count
    and is_longest(@longest, all)
    and match @oldest {
      none => all.size == 0
      some(oldest) => all.has(oldest) and every tracks in all { not precedes(tracks, oldest) }
    }
}

fn precedes(first: Tracks, second: Tracks) -> Bool {
  (first.formed_at, first.period) < (second.formed_at, second.period)
}

// Takes in some more tracks.
pub fn Census.add(edit self, more: Census) {
  @count += more.count
  @inherited += more.inherited
  @weight += more.weight
  @weighted_length += more.weighted_length
  if more.longest is some(length) { @longest = max(length, @longest else 0) }
  if more.oldest is some(tracks) and not (@oldest is some(oldest) and precedes(oldest, tracks)) {
    @oldest = tracks
  }
}

fn census_of(tracks: Tracks) -> Census {
  Census {
    count: tracks.count,
    inherited: if tracks.is_inherited() { tracks.count } else { 0 },
    weight: tracks.weight(),
    weighted_length: tracks.weight() * F64(tracks.length),
    longest: tracks.length,
    oldest: tracks,
  }
}

pub fn take_census(crystal: Crystal) -> Census {
  claim result.is_of(crystal.detectable_tracks())

  var census = Census {}
  for generation in crystal.generations {
    for kind in 0..crystal.kinds() {
      if crystal.detectable(generation, kind) is some(tracks) { census.add(census_of(tracks)) }
    }
  }

  census
}
