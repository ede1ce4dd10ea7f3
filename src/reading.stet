// What a laboratory would measure in a sample.

import math
import ./census { Census, count_inherited, take_census }
import ./counting { detectable_can_be_counted }
import ./crystal { Crystal }
import ./histogram { Binning, Histogram }
import ./reset { Reset, last_reset }
import ./specimen { Specimen, detectable_among }
import ./stated
import ./tracks {
  Tracks, count_of, detectable, detectable_before, detectable_in, detectable_tracks,
}
import ./units { Span, Years, max_years }

// How far back a sample's detectable tracks go.
pub data Memory {
  // The period of the oldest detectable track, or the lowest such period if there's a tie.
  period: Size,

  // How many years ago the oldest one's time step began.
  years: Years,
}

// The track lengths that a laboratory would measure, in nanometers.
pub data Lengths { mean: F64, deviation: F64 }

pub data Reading {
  // The apparent age of all the grains pooled, in millions of years.
  age: F64,

  // The apparent age of each grain, in the order that they were given.
  grain_ages: List<F64>,

  // How many tracks are detectable. If none is, there are no lengths and no memory.
  track_count: Int,
  lengths: Lengths?,
  memory: Memory?,

  // The latest time step that reset the sample, going by the fading so far, or none if none has.
  // No track that the sample had formed by the end of that step is detectable.
  reset: Reset?,

  // The detectable tracks, each counted once.
  histogram: Histogram,

  // For each bin, the fraction of a laboratory's length measurements that would fall in it.
  measured_shares: List<F64>,

  // How many of each grain's detectable tracks formed in its source.
  inherited_counts: List<Int>,

  // How many years ago the sample's rock was laid down, or none if it hasn't been. The first column
  // counts as laid down when the history starts.
  years_since_deposit: Years?,
}

// Whether this is the right reading of a sample that has these detectable tracks.
pub spec fn Reading.is_of(self, all: [Tracks]) -> Bool {
  // **Histogram.**
  @histogram.is_of(all)
    and @track_count == all.sum(tracks => tracks.count)
    and (@memory is none) == (all.size == 0)
    and @measured_shares.size == @histogram.bins
    and if all.size == 0 {
      every share in @measured_shares { identical(share, 0.0) }
    }
}

// Whether two readings are the same in all but their histograms and measured shares.
pub spec fn Reading.is_rebinned(self, other: Reading) -> Bool {
  identical(self, Reading { ..other, histogram: @histogram, measured_shares: @measured_shares })
}

// Whether this counts the detectable tracks that each grain formed in its source.
pub spec fn Reading.counts_inherited(self, crystals: [Crystal]) -> Bool {
  @inherited_counts.size == crystals.size and every i, crystal in crystals {
    @inherited_counts[i] == count_inherited(detectable_tracks(crystal))
  }
}

// **Memory.** Whether this goes back just as far as the oldest track, in a sample of this age, and
// names the lowest period that has one so old.
pub spec fn Memory.is_dated_by(self, all: [Tracks], age: Int) -> Bool {
  (any tracks in all {
    tracks.period == @period and age - tracks.formed_at == @years
  })
    and every tracks in all {
      age - tracks.formed_at < @years
        or (age - tracks.formed_at == @years and tracks.period >= @period)
    }
}

// Reads a sample, with a row in its histogram for each formation period.
pub fn measure(specimen: Specimen, periods: Size, binning: Binning, reset_span: Span) -> Reading {
  proved require every crystal in specimen.crystals {
    every generation in crystal.generations { generation.period < periods }
  }

  claim result.is_of(specimen.detectable_tracks())
  claim if result.reset is some(reset) { reset.is_of(specimen) }
  claim if result.memory is some(memory) {
    memory.is_dated_by(specimen.detectable_tracks(), specimen.age)
  }

  claim result.histogram.counts.size == periods
  claim result.histogram.has_bins(binning, specimen.detectable_tracks())
  claim result.counts_inherited(specimen.crystals)
  claim result.years_since_deposit is some(years) and years == specimen.age

  GrainByGrain { census, grain_ages, inherited_counts } = date_grains(specimen)

  // No track is from the future, or from before the Earth.
  prove every tracks in specimen.detectable_tracks() {
    0 < specimen.age - tracks.formed_at <= max_years
  }

  (histogram, measured_shares) = bin_tracks(specimen, census, periods, binning)
  Reading {
    age: pooled_age(specimen.crystals, grain_ages),
    grain_ages,
    track_count: census.count,
    lengths: measured_lengths(census),
    memory: memory_of(census, specimen.age),
    reset: last_reset(specimen, census.oldest, reset_span),
    histogram,
    measured_shares,
    inherited_counts,
    years_since_deposit: specimen.age,
  }
}

// Reads a sample that hasn't been laid down yet.
pub fn measure_nothing(grains: Size, periods: Size, binning: Binning) -> Reading {
  histogram = Histogram.new(periods, binning, none)
  Reading {
    age: 0.0,
    grain_ages: List.filled(grains, 0.0),
    track_count: 0,
    lengths: none,
    memory: none,
    reset: none,
    measured_shares: List.filled(histogram.bins, 0.0),
    histogram,
    inherited_counts: List.filled(grains, 0),
    years_since_deposit: none,
  }
}

// `census` is of all the grains together.
data GrainByGrain { census: Census, grain_ages: List<F64>, inherited_counts: List<Int> }

fn date_grains(specimen: Specimen) -> GrainByGrain {
  claim result.census.is_of(specimen.detectable_tracks())
  claim result.grain_ages.size == result.inherited_counts.size == specimen.crystals.size
  claim every i, crystal in specimen.crystals {
    result.inherited_counts[i] == count_inherited(detectable_tracks(crystal))
  }

  var census = Census {}, grain_ages = List<F64>(), inherited_counts = List<Int>()
  for at, crystal in specimen.crystals {
    invariant census.is_of(detectable_among(specimen.crystals[..at]))
    invariant grain_ages.size == at and inherited_counts.size == at

    own = take_census(crystal)
    grain_ages.push(apparent_age(crystal, own))
    inherited_counts.push(own.inherited)
    census.add(own)
  }

  GrainByGrain { census, grain_ages, inherited_counts }
}

// Returns how long the grain would take to form as much track, if all were of the standard's
// length.
fn apparent_age(crystal: Crystal, census: Census) -> F64 {
  per_myr = F64(crystal.rate * crystal.kinetics.mineral.standard_length)
  census.weight / per_myr
}

// Pooling the counts weighs each grain by how fast it forms tracks.
fn pooled_age(crystals: [Crystal], ages: [F64]) -> F64 {
  proved require ages.size == crystals.size

  rates = crystals.map(crystal => F64(crystal.rate))
  math.dot(rates, ages) / math.sum(rates)
}

fn measured_lengths(census: Census) -> Lengths? {
  if census.count == 0 { return none }
  Lengths { mean: census.mean_length(), deviation: (census.squares / census.weight).sqrt() }
}

fn memory_of(census: Census, sample_age: Years) -> Memory? {
  proved require if census.oldest is some(oldest) { 0 < sample_age - oldest.formed_at <= max_years }

  oldest = try census.oldest
  Memory { period: oldest.period, years: sample_age - oldest.formed_at }
}

// Returns the histogram and the measured shares. Those need the longest track and the total weight,
// so this goes through the tracks a second time.
fn bin_tracks(
  specimen: Specimen,
  census: Census,
  periods: Size,
  binning: Binning,
) -> (Histogram, List<F64>) {
  spec all = specimen.detectable_tracks()

  proved require census.is_of(all)
  proved require every crystal in specimen.crystals {
    every generation in crystal.generations { generation.period < periods }
  }

  claim result.0.is_of(all) and result.0.has_bins(binning, all) and result.0.counts.size == periods
  claim result.1.size == result.0.bins
  claim if all.size == 0 {
    every share in result.1 { identical(share, 0.0) }
  }

  var histogram = Histogram.new(periods, binning, census.longest)
  var shares = List.filled(histogram.bins, 0.0)
  if census.longest is none { return (histogram, shares) }

  for grain, crystal in specimen.crystals {
    spec earlier = detectable_among(specimen.crystals[..grain])

    invariant histogram.is_of(earlier)
      and count_of(earlier) <= stated.most_tracks_in_a_grain * grain

    for at, generation in crystal.generations {
      invariant histogram.is_of(earlier + detectable_before(crystal, at))

      for turn in 0..crystal.turns() {
        spec counted =
          earlier + detectable_before(crystal, at) + detectable_in(crystal, generation, turn)

        invariant histogram.is_of(counted)

        proof detectable_can_be_counted(crystal, at, turn + 1)

        tracks = detectable(crystal, generation, turn) else continue
        histogram.add(tracks, proof_only(counted))
        shares[histogram.bin_of(tracks.length)] += tracks.weight() / census.weight
      }
    }
  }

  (histogram, shares)
}
