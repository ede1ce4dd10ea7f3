// What a laboratory would measure in a sample. A longer track is likelier to cross a polished
// surface or be reached by the etchant, so each measurement weighs a track by its length.

import math
import ./crystal { Crystal, Tracks, count_inherited }
import ./histogram { Binning, Histogram, tally }
import ./reset { Reset, last_reset }
import ./specimen { Specimen }
import ./units { Span, Years, max_years }

// How far back a sample's detectable tracks go.
pub data Memory {
  // The period of the oldest detectable track, or the lowest such period if there's a tie.
  period: Size,

  // How many years ago the oldest one's time step began.
  years: Years,
}

// The track lengths that a laboratory would measure, in nanometers.
pub data Lengths { mean: F64, deviation: F64 }

pub data Reading {
  // The apparent age of all the grains pooled, in millions of years.
  age: F64,

  // The apparent age of each grain, in the order that they were given.
  grain_ages: List<F64>,

  // How many tracks are detectable. If none is, there are no lengths and no memory.
  track_count: Int,
  lengths: Lengths?,
  memory: Memory?,

  // The latest time step that reset the sample, going by the fading so far, or none if none has.
  // No track that the sample had formed by the end of that step is detectable.
  reset: Reset?,

  // The detectable tracks, each counted once.
  histogram: Histogram,

  // For each bin, the fraction of a laboratory's length measurements that would fall in it.
  measured_shares: List<F64>,

  // How many of each grain's detectable tracks formed in its source.
  inherited_counts: List<Int>,

  // How many years ago the sample's rock was laid down, or none if it hasn't been. The first column
  // counts as laid down when the history starts.
  years_since_deposit: Years?,
}

// Whether this is the right reading of a sample that has these detectable tracks.
pub spec fn Reading.is_of(self, all: [Tracks]) -> Bool {
  // **Histogram.**
  @histogram.is_of(all)
    and @track_count == all.sum(tracks => tracks.count)
    and (@memory is none) == (all.size == 0)
    and @measured_shares.size == @histogram.bins
    and if all.size == 0 {
      every share in @measured_shares { identical(share, 0.0) }
    }
}

// Whether two readings are the same in all but their histograms and measured shares.
pub spec fn Reading.is_rebinned(self, other: Reading) -> Bool {
  identical(self, Reading { ..other, histogram: @histogram, measured_shares: @measured_shares })
}

// Whether this counts the detectable tracks that each grain formed in its source.
pub spec fn Reading.counts_inherited(self, crystals: [Crystal]) -> Bool {
  @inherited_counts.size == crystals.size and every i, crystal in crystals {
    @inherited_counts[i] == count_inherited(crystal.detectable_tracks())
  }
}

// **Memory.** Whether this goes back just as far as the oldest track, in a sample of this age, and
// names the lowest period that has one so old.
pub spec fn Memory.is_dated_by(self, all: [Tracks], age: Int) -> Bool {
  (any tracks in all {
    tracks.period == @period and age - tracks.formed_at == @years
  })
    and every tracks in all {
      age - tracks.formed_at < @years
        or (age - tracks.formed_at == @years and tracks.period >= @period)
    }
}

// Reads a sample, with a row in its histogram for each formation period.
pub fn measure(specimen: Specimen, periods: Size, binning: Binning, reset_span: Span) -> Reading {
  proved require every crystal in specimen.crystals {
    crystal.age == specimen.crystals[0].age
      and every generation in crystal.generations { generation.period < periods }
  }

  claim result.is_of(specimen.detectable_tracks())
  claim if result.reset is some(reset) { reset.is_of(specimen, specimen.detectable_tracks()) }
  claim if result.memory is some(memory) {
    memory.is_dated_by(specimen.detectable_tracks(), specimen.crystals[0].age)
  }

  claim result.histogram.counts.size == periods
  claim result.histogram.has_bins(binning, specimen.detectable_tracks())
  claim result.counts_inherited(specimen.crystals)
  claim result.years_since_deposit is some(years) and years == specimen.crystals[0].age

  all = specimen.detectable_tracks()

  // The limit on grains keeps the count within 64 bits.
  prove all.sum(tracks => tracks.count) <= 5_000_000_000_000_000_000

  histogram = tally(all, periods, binning)
  grain_ages = specimen.crystals.map(apparent_age)
  Reading {
    age: pooled_age(specimen.crystals, grain_ages),
    grain_ages,
    track_count: all.sum(tracks => tracks.count),
    lengths: measured_lengths(all),
    memory: memory_of(all, specimen.crystals[0].age),
    reset: last_reset(specimen, all, reset_span),
    measured_shares: measured_shares(all, histogram),
    histogram,
    inherited_counts: specimen.crystals.map(crystal => crystal.inherited_count()),
    years_since_deposit: specimen.crystals[0].age,
  }
}

// Reads a sample that hasn't been laid down yet.
pub fn measure_nothing(grains: Size, periods: Size, binning: Binning) -> Reading {
  histogram = tally([], periods, binning)
  Reading {
    age: 0.0,
    grain_ages: List.filled(grains, 0.0),
    track_count: 0,
    lengths: none,
    memory: none,
    reset: none,
    measured_shares: List.filled(histogram.bins, 0.0),
    histogram,
    inherited_counts: List.filled(grains, 0),
    years_since_deposit: none,
  }
}

fn weight(tracks: Tracks) -> F64 { F64(tracks.count) * F64(tracks.length) }

// Returns how long the grain would take to form as much track, if all were of the standard's
// length.
fn apparent_age(crystal: Crystal) -> F64 {
  per_myr = F64(crystal.rate * crystal.kinetics.mineral.standard_length)
  math.sum_of(crystal.detectable_tracks(), weight) / per_myr
}

// Pooling the counts weighs each grain by how fast it forms tracks.
fn pooled_age(crystals: [Crystal], ages: [F64]) -> F64 {
  proved require ages.size == crystals.size

  rates = crystals.map(crystal => F64(crystal.rate))
  math.dot(rates, ages) / math.sum(rates)
}

fn measured_lengths(all: [Tracks]) -> Lengths? {
  if all.is_empty() { return none }

  total = math.sum_of(all, weight)
  mean = math.sum_of(all, tracks => weight(tracks) * F64(tracks.length)) / total
  squares = math.sum_of(all, tracks => weight(tracks) * (F64(tracks.length) - mean).powi(2))
  Lengths { mean, deviation: (squares / total).sqrt() }
}

fn measured_shares(all: [Tracks], histogram: Histogram) -> List<F64> {
  proved require all.is_empty() or histogram.bins > 0

  total = math.sum_of(all, weight)
  var shares = List.filled(histogram.bins, 0.0)
  for tracks in all {
    shares[histogram.bin_of(tracks.length)] += weight(tracks) / total
  }

  shares
}

fn memory_of(all: [Tracks], sample_age: Years) -> Memory? {
  proved require every tracks in all { 0 < sample_age - tracks.formed_at <= max_years }

  oldest = try all.min_by(tracks => (tracks.formed_at, tracks.period))
  Memory { period: oldest.period, years: sample_age - oldest.formed_at }
}
