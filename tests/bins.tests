// Checks readings on a laboratory's own bins, through the calls that C makes.

import ../fission { Grain, Model, Sample, Study }
import ../src/column { Layer }
import ../src/crystal { Mineral }
import ../src/fixtures { apatite, bury, myr, ramp, rest, sandstone, steady }
import ../src/histogram { BinCount, Bins }
import ../src/history { Event, Resolution }
import ../src/reading { Memory }
import ../src/reset { Reset }
import ../src/source { Source }
import ../src/units { Length, Nanometers }

fn bins(start: Length, width: Nanometers, count: BinCount) -> Bins { Bins { start, width, count } }

const usual = bins(7000, 1000, 11)

fn study_of(events: [Event], samples: [Sample], sources: [Source] = []) -> Study {
  Study {
    layers: [Layer { thickness: 30_000, rock: sandstone }],
    events,
    minerals: [apatite],
    samples,
    resolution: Resolution { step: 500_000, cell: 100 },
    reset_span: 10 * myr,
    sources,
  }
}

fn today(study: Study) -> Model {
  var model = Model.new(study)
  model.run()
  model
}

fn expect_age(found: F64, expected: F64) { expect found.is_near(expected, 0.005 * expected) }

fn expect_shares(found: [F64], expected: [F64]) {
  expect found.size == expected.size
  for bin, share in expected { expect found[bin].is_near(share, 0.001) }
}

// It begins with a track of 11,688 nm in period 1. Today that one is 11,628, and period 0 has two,
// of 8811 and 14,580.
fn three_tracks() -> Study {
  sample = Sample { depth: 0, grains: [Grain { mineral: 0, rate: 1, source: 0 }] }
  Study {
    ..study_of([rest(1_400_000)], [sample], [Source { stages: [steady(10.0, 1_400_000)] }]),
    minerals: [Mineral { ..apatite, fresh_lengths: [17_000, 9000, 15_000, 12_000] }],
  }
}

test "given bins go on past the longest track, and a width alone stops there" {
  model = today(three_tracks())
  reading = model.read_on(0, bins(0, 1000, 20))
  expect reading.histogram.bins == 20
  expect reading.histogram.counts
    == [List.filled_by(20, bin => Int(bin is 8 | 14)), List.filled_by(20, bin => Int(bin == 11))]
  expect_age(reading.age, 2.366)

  by_width = model.read(0, 1000).histogram
  expect by_width.bins == 15 and by_width.start == 0
}

test "the start needn't be a multiple of the width" {
  reading = today(three_tracks()).read_on(0, bins(7500, 2500, 4))
  expect reading.histogram.counts == [[1, 0, 1, 0], [0, 1, 0, 0]]
  expect reading.histogram.start == 7500 and reading.histogram.bin_width == 2500
  expect_shares(reading.measured_shares, [0.252, 0.332, 0.416, 0.0])
  expect_age(reading.age, 2.366)
}

test "a track on the edge between two bins is in the higher one" {
  model = Model.new(three_tracks())
  expect model.read_on(0, bins(10_688, 1000, 3)).histogram.counts[1] == [0, 1, 0]
  expect model.read_on(0, bins(10_689, 1000, 3)).histogram.counts[1] == [1, 0, 0]
  expect model.read_on(0, bins(11_688, 1, 1)).histogram.counts[1] == [1]
}

test "the end bins take the tracks that are outside, in the counts and in the shares" {
  model = today(three_tracks())
  reading = model.read_on(0, bins(10_000, 1000, 4))
  expect reading.histogram.counts == [[1, 0, 0, 1], [0, 1, 0, 0]]
  expect_shares(reading.measured_shares, [0.252, 0.332, 0.0, 0.416])
  expect_age(reading.age, 2.366)

  expect model.read_on(0, bins(0, 1, 2)).histogram.counts == [[0, 2], [0, 1]]
  expect model.read_on(0, bins(1_000_000, 1_000_000, 2)).histogram.counts == [[2, 0], [1, 0]]
}

test "samples down a borehole have the same bins, even one with no tracks" {
  grains = [Grain { mineral: 0, rate: 3000 }]
  samples = [0, 3000, 9000].map(depth => Sample { depth, grains })
  model = today(study_of([rest(100 * myr)], samples))

  cool = model.read_on(0, usual)
  expect cool.histogram.counts == [[0, 0, 0, 0, 0, 0, 0, 100_000, 100_000, 100_000, 0]]
  expect cool.measured_shares.size == 11
  expect_age(cool.age, 102.85)

  warm = model.read_on(1, usual)
  expect warm.histogram.counts.map(row => row.size) == [11] and warm.measured_shares.size == 11
  expect warm.track_count == 300_000 and warm.histogram.counts[0][1..8].sum() == 300_000
  expect_age(warm.age, 70.16)

  hot = model.read_on(2, usual)
  expect hot.histogram.counts == [List.filled(11, 0)]
  expect hot.measured_shares == List.filled(11, 0.0)
  expect hot.reset == Reset { period: 0, years: 0 }

  expect model.read_on(3, usual) fails :unknown_sample(3)
}

// A grain with no source, one from an old cool rock, and one from a rock that cooled lately.
fn mixed_sand() -> Study {
  stages = [steady(200.0, 50 * myr), ramp(200.0, 10.0, 40 * myr), steady(10.0, 10 * myr)]
  sources = [Source { stages: [steady(10.0, 100 * myr)] }, Source { stages }]
  named: List<Size?> = [none, some(0), some(1)]
  grains = named.map(source => Grain { mineral: 0, rate: 3000, source })
  study_of([bury(1000, 10 * myr), rest(20 * myr)], [Sample { depth: 500, grains }], sources)
}

test "a sample that hasn't been laid down has a zero in every bin" {
  reading = Model.new(mixed_sand()).read_on(0, usual)
  expect reading.histogram.counts == List.filled(6, List.filled(11, 0))
  expect reading.measured_shares == List.filled(11, 0.0)
  expect reading.histogram.start == 7000 and reading.years_since_deposit is none
}

test "a single bin has each period's tracks" {
  reading = today(mixed_sand()).read_on(0, bins(7000, 11_000, 1))
  cooling = reading.histogram.counts[4][0]
  expect reading.histogram.counts == [[45_000], [180_000], [300_000], [0], [cooling], [30_000]]
  expect (cooling - 70_800).abs() <= 1000
  expect_shares(reading.measured_shares, [1.0])
  expect_age(reading.age, 69.4)
  expect reading.memory == Memory { period: 2, years: 125 * myr }
}
