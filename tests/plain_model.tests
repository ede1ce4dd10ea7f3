// Compares whole studies with a plain model, at every step. The plain model is told when each step
// ends, and works out the rest from the study.

import math
import random
import ../fission { Model }
import ../src/histogram { Bins }
import ../src/reading { Reading }
import ../src/study { Study }
import ./helpers { finished }
import ./plain_heat { PlainColumn, deposit_of, height_of, period_ending, start_of, surface_at }
import ./plain_tracks { PlainSample, Detectable }
import ./studies { deep_basin, simmering_study, some_bins, varied_study, with_sources }

// How many degrees the two models may differ by, since their grids do.
const tolerance = 0.1

const bin_width = 700

fn expect_position(model: Model, study: Study, sample: Size, column: PlainColumn, time: Int) {
  position = model.position(sample) catch _ { panic("the study has this sample") }
  expect (position is none) == (time < deposit_of(study, sample))
  if position is some(found) {
    height = height_of(study, sample)
    expect found.depth.is_near(surface_at(study, time) - height, 0.001)
    expect found.celsius.is_near(column.celsius_at(height), tolerance)
  }
}

// Adds up a power of the tracks' lengths.
fn total(tracks: [Detectable], power: Int) -> F64 {
  F64(tracks.sum(track => track.length.pow(power)))
}

// A small change of temperature can push many tracks past a bin's edge or the detection limit at
// once. So each answer has to lie between those of a plain sample that was always warmer by the
// tolerance, and one that was always cooler.
fn expect_between(low: F64, found: F64, high: F64) {
  expect low * (1.0 - 1e-12) <= found <= high * (1.0 + 1e-12)
}

// Returns each grain's age, and last the pooled age.
fn plain_ages(study: Study, sample: Size, tracks: [Detectable]) -> List<F64> {
  grains = study.samples[sample].grains
  var ages = List<F64>(), pooled = 0.0
  for index, grain in grains {
    length = total(tracks.filter(track => track.grain == index), 1)
    standard_tracks = length / F64(study.minerals[grain.mineral].standard_length)
    ages.push(standard_tracks / F64(grain.rate))
    pooled += standard_tracks / F64(grains.sum(each => each.rate))
  }

  ages + [pooled]
}

fn expect_ages(reading: Reading, warm: [F64], cool: [F64]) {
  ages = reading.grain_ages + [reading.age]
  expect ages.size == warm.size
  for i, age in ages { expect_between(warm[i], age, cool[i]) }
}

// Compares each bin together with the longer ones, since warmth only takes tracks out of those.
// `edges` has the shortest length that each bin takes, and then one that's too long for the last.
fn expect_bins(reading: Reading, edges: [Int], warm: [Detectable], cool: [Detectable]) {
  expect reading.measured_shares.size == edges.size - 1
  expect reading.histogram.counts.all(row => row.size == edges.size - 1)
  for bin, edge in edges {
    long_warm = warm.filter(track => track.length >= edge)
    long_cool = cool.filter(track => track.length >= edge)
    for period, row in reading.histogram.counts {
      fewest = long_warm.count(track => track.period == period)
      expect fewest <= row[bin..].sum() <= long_cool.count(track => track.period == period)
    }

    if not warm.is_empty() {
      share = math.sum(reading.measured_shares[bin..])
      expect_between(
        total(long_warm, 1) / total(cool, 1),
        share,
        total(long_cool, 1) / total(warm, 1),
      )
    }
  }
}

// The first bin takes any track that's too short for the others, and the last any that's too long.
fn edges_of(bins: Bins) -> List<Int> {
  var edges: List<Int> = [0], begins: Int = bins.start
  for _ in 1..bins.count {
    begins += bins.width
    edges.push(begins)
  }

  edges + [Int.max_value()]
}

fn expect_lengths(reading: Reading, warm: [Detectable], cool: [Detectable]) {
  expect warm.size <= reading.track_count <= cool.size
  expect (reading.lengths is none) == (reading.track_count == 0)
  if reading.lengths is some(lengths) and not warm.is_empty() {
    mean_square = lengths.mean.powi(2) + lengths.deviation.powi(2)
    expect_between(total(warm, 2) / total(cool, 1), lengths.mean, total(cool, 2) / total(warm, 1))
    expect_between(total(warm, 3) / total(cool, 1), mean_square, total(cool, 3) / total(warm, 1))
  }
}

// Returns the years and the period that a sample remembers, in a form that's less for less memory.
fn plain_memory(tracks: [Detectable], time: Int) -> (Int, Int) {
  oldest = tracks.min_by(track => (track.since, track.period)) else return (0, 0)
  (time - oldest.since, -oldest.period)
}

fn expect_memory(reading: Reading, warm: [Detectable], cool: [Detectable], time: Int) {
  found = reading.memory.map(memory => (Int(memory.years), -memory.period)) else (0, 0)
  expect plain_memory(warm, time) <= found <= plain_memory(cool, time)
}

fn expect_inherited(reading: Reading, warm: [Detectable], cool: [Detectable], deposit: Int) {
  expect reading.inherited_counts.size == reading.grain_ages.size
  for grain, count in reading.inherited_counts {
    fewest = warm.count(track => track.grain == grain and track.since < deposit)
    expect fewest <= count <= cool.count(track => track.grain == grain and track.since < deposit)
  }
}

// A sample in the plain model, as it would be a little warmer and a little cooler.
data Bounds { warmer: PlainSample, cooler: PlainSample }

fn expect_reading(model: Model, study: Study, sample: Size, bounds: Bounds, time: Int, bins: Bins) {
  reading = model.read(sample, bin_width) catch _ { panic("the study has this sample") }
  deposit = deposit_of(study, sample)
  expect reading.years_since_deposit.map(years => Int(years))
    == if time < deposit { none } else { some(time - deposit) }
  expect reading.histogram.counts.size
    == study.events.size + study.sources.sum(source => source.stages.size)

  var warm = List<Detectable>(), cool = List<Detectable>()
  if time >= deposit {
    (warm, cool) = (bounds.warmer.detectable(), bounds.cooler.detectable())
  }

  expect_inherited(reading, warm, cool, deposit)
  expect_ages(reading, plain_ages(study, sample, warm), plain_ages(study, sample, cool))
  expect_lengths(reading, warm, cool)
  expect_memory(reading, warm, cool, time)

  edges = List.filled_by(reading.histogram.bins + 1, bin => bin * bin_width)
  expect_bins(reading, edges, warm, cool)

  on_bins = model.read_on(sample, bins) catch _ { panic("the study has this sample") }
  expect_bins(on_bins, edges_of(bins), warm, cool)

  reset_at = reading.reset.map(reset => time - reset.years)
  expect reading.reset?.period == reset_at.map(end => period_ending(study, end))
  earliest = bounds.cooler.reset_at(study.reset_span) else 0
  expect earliest <= (reset_at else 0) <= (bounds.warmer.reset_at(study.reset_span) else 0)
}

fn expect_agreement(study: Study) {
  var model = Model.new(study), column = PlainColumn.new(study), time = 0
  var samples = List.filled_by(study.samples.size, sample => {
    Bounds { warmer: PlainSample.new(study, sample), cooler: PlainSample.new(study, sample) }
  })

  today = start_of(study, study.events.size)
  var rng = random.new(u64(today))
  loop {
    for sample, bounds in samples {
      expect_position(model, study, sample, column, time)
      expect_reading(model, study, sample, bounds, time, some_bins(edit rng))
    }

    if not model.step() { break }
    end = today - model.years_left()
    column.go_to(study, (time + end + 1) / 2)
    for sample, edit bounds in samples {
      celsius = column.celsius_at(height_of(study, sample))
      bounds.warmer.hold(study, time, end, celsius + tolerance)
      bounds.cooler.hold(study, time, end, celsius - tolerance)
    }

    column.go_to(study, end)
    time = end
  }

  expect time == today
}

test "a study agrees with the plain model" (seed: u64) { expect_agreement(varied_study(seed)) }

test "a sample on the edge of a reset agrees with the plain model" (seed: u64) {
  expect_agreement(simmering_study(seed))
}

test "a study with sources agrees with the plain model" (seed: u64) {
  expect_agreement(with_sources(varied_study(seed), seed))
}

test "a sample with sources on the edge of a reset agrees with the plain model" (seed: u64) {
  expect_agreement(with_sources(simmering_study(seed), seed))
}

test "a deep basin agrees with the plain model" {
  study = deep_basin()
  expect_agreement(study)

  // It's here for its sediments that lose their tracks, which generated studies seldom have.
  model = finished(study)
  readings = List.filled_by(study.samples.size, sample => model.read(sample, bin_width))
  expect readings.map(reading => reading.reset?.period) == [none, some(3), some(4), some(4)]
  expect readings.map(reading => reading.memory?.period) == [some(2), some(3), none, none]
}
