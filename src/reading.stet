// What a laboratory would measure in a sample.

import math
import ./census { Census, count_inherited, take_census }
import ./crystal { Crystal, Tracks }
import ./histogram { Binning, Histogram }
import ./reset { Reset, last_reset }
import ./specimen { Specimen }
import ./units { Span, Years, max_years }

// How far back a sample's detectable tracks go.
pub data Memory {
  // The period of the oldest detectable track, or the lowest such period if there's a tie.
  period: Size,

  // How many years ago the oldest one's time step began.
  years: Years,
}

// The track lengths that a laboratory would measure, in nanometers.
pub data Lengths { mean: F64, deviation: F64 }

pub data Reading {
  // The apparent age of all the grains pooled, in millions of years.
  age: F64,

  // The apparent age of each grain, in the order that they were given.
  grain_ages: List<F64>,

  // How many tracks are detectable. If none is, there are no lengths and no memory.
  track_count: Int,
  lengths: Lengths?,
  memory: Memory?,

  // The latest time step that reset the sample, going by the fading so far, or none if none has.
  // No track that the sample had formed by the end of that step is detectable.
  reset: Reset?,

  // The detectable tracks, each counted once.
  histogram: Histogram,

  // For each bin, the fraction of a laboratory's length measurements that would fall in it.
  measured_shares: List<F64>,

  // How many of each grain's detectable tracks formed in its source.
  inherited_counts: List<Int>,

  // How many years ago the sample's rock was laid down, or none if it hasn't been. The first column
  // counts as laid down when the history starts.
  years_since_deposit: Years?,
}

// Whether this is the right reading of a sample that has these detectable tracks.
pub spec fn Reading.is_of(self, all: [Tracks]) -> Bool {
  // **Histogram.**
  @histogram.is_of(all)
    and @track_count == all.sum(tracks => tracks.count)
    and (@memory is none) == (all.size == 0)
    and @measured_shares.size == @histogram.bins
    and if all.size == 0 {
      every share in @measured_shares { identical(share, 0.0) }
    }
}

// Whether two readings are the same in all but their histograms and measured shares.
pub spec fn Reading.is_rebinned(self, other: Reading) -> Bool {
  identical(self, Reading { ..other, histogram: @histogram, measured_shares: @measured_shares })
}

// Whether this counts the detectable tracks that each grain formed in its source.
pub spec fn Reading.counts_inherited(self, crystals: [Crystal]) -> Bool {
  @inherited_counts.size == crystals.size and every i, crystal in crystals {
    @inherited_counts[i] == count_inherited(crystal.detectable_tracks())
  }
}

// **Memory.** Whether this goes back just as far as the oldest track, in a sample of this age, and
// names the lowest period that has one so old.
pub spec fn Memory.is_dated_by(self, all: [Tracks], age: Int) -> Bool {
  (any tracks in all {
    tracks.period == @period and age - tracks.formed_at == @years
  })
    and every tracks in all {
      age - tracks.formed_at < @years
        or (age - tracks.formed_at == @years and tracks.period >= @period)
    }
}

// Reads a sample, with a row in its histogram for each formation period.
pub fn measure(specimen: Specimen, periods: Size, binning: Binning, reset_span: Span) -> Reading {
  proved require every crystal in specimen.crystals {
    crystal.age == specimen.crystals[0].age
      and every generation in crystal.generations { generation.period < periods }
  }

  claim result.is_of(specimen.detectable_tracks())
  claim if result.reset is some(reset) { reset.is_of(specimen, specimen.detectable_tracks()) }
  claim if result.memory is some(memory) {
    memory.is_dated_by(specimen.detectable_tracks(), specimen.crystals[0].age)
  }

  claim result.histogram.counts.size == periods
  claim result.histogram.has_bins(binning, specimen.detectable_tracks())
  claim result.counts_inherited(specimen.crystals)
  claim result.years_since_deposit is some(years) and years == specimen.crystals[0].age

  var census = Census {}, grain_ages = List<F64>(), inherited_counts = List<Int>()
  for crystal in specimen.crystals {
    own = take_census(crystal)
    grain_ages.push(apparent_age(crystal, own))
    inherited_counts.push(own.inherited)
    census.add(own)
  }

  age = specimen.crystals[0].age
  Spread { histogram, measured_shares, lengths } = spread_of(specimen, census, periods, binning)
  Reading {
    age: pooled_age(specimen.crystals, grain_ages),
    grain_ages,
    track_count: census.count,
    lengths,
    memory: census.oldest.map(oldest => Memory {
      period: oldest.period,
      years: age - oldest.formed_at,
    }),
    reset: last_reset(specimen, census.oldest, reset_span),
    histogram,
    measured_shares,
    inherited_counts,
    years_since_deposit: age,
  }
}

// Reads a sample that hasn't been laid down yet.
pub fn measure_nothing(grains: Size, periods: Size, binning: Binning) -> Reading {
  histogram = Histogram.new(periods, binning, none)
  Reading {
    age: 0.0,
    grain_ages: List.filled(grains, 0.0),
    track_count: 0,
    lengths: none,
    memory: none,
    reset: none,
    measured_shares: List.filled(histogram.bins, 0.0),
    histogram,
    inherited_counts: List.filled(grains, 0),
    years_since_deposit: none,
  }
}

// Returns how long the grain would take to form as much track, if all were of the standard's
// length.
fn apparent_age(crystal: Crystal, census: Census) -> F64 {
  per_myr = F64(crystal.rate * crystal.kinetics.mineral.standard_length)
  census.weight / per_myr
}

// Pooling the counts weighs each grain by how fast it forms tracks.
fn pooled_age(crystals: [Crystal], ages: [F64]) -> F64 {
  proved require ages.size == crystals.size

  rates = crystals.map(crystal => F64(crystal.rate))
  math.dot(rates, ages) / math.sum(rates)
}

// How a sample's tracks are spread over lengths.
data Spread { histogram: Histogram, measured_shares: List<F64>, lengths: Lengths? }

// Goes through the tracks a second time, now that their longest, their total and their mean are
// known.
fn spread_of(specimen: Specimen, census: Census, periods: Size, binning: Binning) -> Spread {
  var histogram = Histogram.new(periods, binning, census.longest)
  var measured_shares = List.filled(histogram.bins, 0.0)
  if census.longest is none { return Spread { histogram, measured_shares, lengths: none } }

  mean = census.weighted_length / census.weight
  var squares = 0.0
  for crystal in specimen.crystals {
    for generation in crystal.generations {
      for kind in 0..crystal.kinds() {
        tracks = crystal.detectable(generation, kind) else continue
        histogram.add(tracks)
        measured_shares[histogram.bin_of(tracks.length)] += tracks.weight() / census.weight
        squares += tracks.weight() * (F64(tracks.length) - mean).powi(2)
      }
    }
  }

  lengths = Lengths { mean, deviation: (squares / census.weight).sqrt() }
  Spread { histogram, measured_shares, lengths }
}
