// What some detectable tracks add up to. A sample can have a `Tracks` for each grain, step and
// fresh length, which is too many to list, so a reading sums them up as it goes through them.

import ./counting { detectable_can_be_counted }
import ./crystal { Crystal }
import ./histogram { is_longest }
import ./tracks {
  Tracks, count_of, detectable, detectable_before, detectable_in, detectable_tracks,
}
import ./units { Length }

pub data Census {
  count: Int = 0,
  inherited: Int = 0,

  // The sum of the tracks' weights, and of their weights times their lengths.
  weight: F64 = 0.0,
  weighted_length: F64 = 0.0,

  // The sum of their weights times the squares of their distances from the mean length.
  squares: F64 = 0.0,
  longest: Length? = none,

  // Of those that are equally old, this has the lowest period.
  oldest: Tracks? = none,
}

pub spec fn count_inherited(all: [Tracks]) -> Int {
  all.sum(tracks => if tracks.formed_at < 0 { tracks.count } else { 0 })
}

pub spec fn Census.is_of(self, all: [Tracks]) -> Bool {
  @count == count_of(all)
    and @inherited == count_inherited(all)
    and 0 <= @inherited <= @count
    and is_longest(@longest, all)
    and match @oldest {
      none => all.size == 0
      some(oldest) => all.has(oldest) and every tracks in all { not precedes(tracks, oldest) }
    }
}

fn precedes(first: Tracks, second: Tracks) -> Bool {
  (first.formed_at, first.period) < (second.formed_at, second.period)
}

pub fn Census.mean_length(self) -> F64 { @weighted_length / @weight }

// Takes in some more tracks.
pub fn Census.add(edit self, more: Census) {
  proved require 0 <= @inherited <= @count and 0 <= more.inherited <= more.count
  proved require @count + more.count <= Int.max_value()

  claim every these: [Tracks], those: [Tracks] {
    if (old self).is_of(these) and more.is_of(those) { @is_of(these + those) }
  }

  // The gap between the two means adds to the spread that each has. Unlike subtracting the square
  // of the mean at the end, this keeps a small spread from being lost in rounding.
  if @count > 0 and more.count > 0 {
    gap = more.mean_length() - @mean_length()
    @squares += gap * gap * @weight * more.weight / (@weight + more.weight)
  }

  @squares += more.squares
  @count += more.count
  @inherited += more.inherited
  @weight += more.weight
  @weighted_length += more.weighted_length
  if more.longest is some(length) { @longest = max(length, @longest else 0) }
  if more.oldest is some(tracks) and not (@oldest is some(oldest) and precedes(oldest, tracks)) {
    @oldest = tracks
  }
}

fn census_of(tracks: Tracks) -> Census {
  claim result.is_of([tracks])

  Census {
    count: tracks.count,
    inherited: if tracks.is_inherited() { tracks.count } else { 0 },
    weight: tracks.weight(),
    weighted_length: tracks.weight() * F64(tracks.length),
    longest: tracks.length,
    oldest: tracks,
  }
}

pub fn take_census(crystal: Crystal) -> Census {
  claim result.is_of(detectable_tracks(crystal))

  var census = Census {}
  for at, generation in crystal.generations {
    invariant census.is_of(detectable_before(crystal, at))

    for turn in 0..crystal.turns() {
      invariant census.is_of(
        detectable_before(crystal, at) + detectable_in(crystal, generation, turn)
      )

      proof detectable_can_be_counted(crystal, at, turn + 1)

      if detectable(crystal, generation, turn) is some(tracks) { census.add(census_of(tracks)) }
    }
  }

  census
}
