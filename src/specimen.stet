// One rock sample: when its grains start to record, and when heat has reset them.

import ./crystal { Crystal, Tracks, tracks_of_kind }
import ./fading { whole }
import ./history { Period, is_deposit }
import ./units { Height, Years, max_grains }

pub type Specimen {
  pub readonly height: Height,

  // When its rock is laid down, in years since the history began.
  pub readonly deposit: Years,
  pub readonly crystals: List<Crystal>,

  // The index of the period that new tracks belong to.
  pub readonly period: Size = 0,

  // The last period that ended with none of the earlier tracks detectable.
  pub readonly reset_in: Size? = none,
}
  claim 1 <= @crystals.size <= max_grains

  // **Reset.** No track from before a reset is detectable, then or ever after.
  claim if @reset_in is some(reset) {
    reset < @period and every crystal in @crystals { has_forgotten(crystal, reset) }
  }

  // A sample that had no tracks to lose isn't called reset.
  claim if @reset_in is some(reset) {
    any crystal in @crystals {
      any generation in crystal.generations { generation.period < reset }
    }
  }

// No track that the grain formed before this period is detectable.
pub spec fn has_forgotten(crystal: Crystal, period: Int) -> Bool {
  fresh = crystal.kinetics.mineral.fresh_lengths
  every generation in crystal.generations {
    every kind in 0..fresh.size {
      generation.period >= period or not crystal.shows(tracks_of_kind(generation, fresh, kind))
    }
  }
}

pub fn Specimen.new(height: Height, deposit: Years, take crystals: List<Crystal>) -> Specimen {
  require 1 <= crystals.size <= max_grains

  Specimen { height, deposit, crystals }
}

pub spec fn Specimen.has_only_faded_since(self, before: Specimen) -> Bool {
  @height == before.height
    and @deposit == before.deposit
    and @crystals.size == before.crystals.size
    and every i, was in before.crystals { @crystals[i].has_only_faded_since(was) }
}

// Whether the sample has been through a history until `time`, when `done` periods are over.
pub spec fn Specimen.has_lived(self, periods: [Period], done: Int, time: Int) -> Bool {
  is_deposit(periods, @height, @deposit) and @period == done and every crystal in @crystals {
    crystal.age == max(0, time - @deposit) and every generation in crystal.generations {
      generation.period < periods.size
        and periods[generation.period].start <= @deposit + generation.formed_at
        and @deposit + generation.formed_at < periods[generation.period].end
    }
  }
}

// Holds the sample at one temperature until `time`. Nothing happens to it before it's laid down.
pub fn Specimen.hold_until(edit self, time: Years, celsius: F64) {
  proved require every crystal in @crystals { time <= @deposit or crystal.age < time - @deposit }

  claim @has_only_faded_since(old self)
  claim @reset_in == old @reset_in
  claim if time <= @deposit { identical(self, old self) }
  claim if time > @deposit {
    every crystal in @crystals { crystal.age == time - @deposit }
  }

  // New tracks are marked with the current period.
  claim @period == old @period and every i, was in old @crystals {
    every at in was.generations.size..@crystals[i].generations.size {
      generation = @crystals[i].generations[at]
      generation.period == @period and generation.formed_at == was.age
    }
  }

  if time <= @deposit { return }
  for edit crystal in @crystals { crystal.grow_to(time - @deposit, celsius, @period) }
}

// Ends the current period, and notes whether it reset the sample.
pub fn Specimen.end_period(edit self) {
  proved require @period < 1 << 56

  spec ending = old @period
  spec had_tracks = any crystal in old @crystals {
    any generation in crystal.generations { generation.period < ending }
  }

  spec has_lost_them = every crystal in old @crystals { has_forgotten(crystal, ending) }

  claim @reset_in == if had_tracks and has_lost_them { some(ending) } else { old @reset_in }
  claim identical(@crystals, old @crystals) and @period == ending + 1

  period = @period
  if @crystals.any(crystal => crystal.generations.any(each => each.period < period))
      and not @crystals.any(crystal => remembers_before(crystal, period)) {
    @reset_in = period
  }

  @period += 1
}

fn remembers_before(crystal: Crystal, period: Size) -> Bool {
  claim result == not has_forgotten(crystal, period)

  mineral = crystal.kinetics.mineral
  fresh = mineral.fresh_lengths
  longest = fresh.max() else panic("a mineral has a fresh length")
  for generation in crystal.generations {
    if generation.period >= period { continue }

    // A hot grain has many generations that are out of sight, and this runs after every period.
    if longest * generation.fade.retained / whole < mineral.detection_limit { continue }
    for kind in 0..fresh.size {
      if crystal.shows(tracks_of_kind(generation, fresh, kind)) { return true }
    }
  }

  false
}

// Lists the detectable tracks of all the grains.
pub fn Specimen.detectable_tracks(self) -> List<Tracks> {
  claim if @reset_in is some(reset) {
    every tracks in result { tracks.period >= reset }
  }

  // They're each grain's tracks, once, and no others.
  claim every tracks in result {
    any crystal in @crystals { crystal.detectable_tracks().has(tracks) }
  }

  claim every crystal in @crystals {
    every tracks in crystal.detectable_tracks() { result.has(tracks) }
  }

  claim result.sum(tracks => tracks.count)
    == @crystals.sum(crystal => crystal.detectable_tracks().sum(tracks => tracks.count))

  // They can be counted in 64 bits.
  claim result.sum(tracks => tracks.count) <= 5_000_000_000_000 * @crystals.size

  @crystals.flat_map(crystal => crystal.detectable_tracks())
}
