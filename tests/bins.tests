// Checks readings on a laboratory's own bins, through the calls that C makes.

import ../fission { Model }
import ../src/fixtures { bury, myr, rest }
import ../src/histogram { BinCount, Bins }
import ../src/reading { Memory }
import ../src/reset { Reset }
import ../src/study { Study }
import ../src/units { Length, Nanometers }
import ./helpers { expect_age, finished, mixed_sand, study_of, three_tracks }

fn bins(start: Length, width: Nanometers, count: BinCount) -> Bins { Bins { start, width, count } }

const usual = bins(7000, 1000, 11)

fn expect_shares(found: [F64], expected: [F64]) {
  expect found.size == expected.size
  for bin, share in expected { expect found[bin].is_near(share, 0.001) }
}

test "given bins go on past the longest track, and a width alone stops there" {
  model = finished(three_tracks())
  reading = model.read_on(0, bins(0, 1000, 20))
  expect reading.histogram.bins == 20
  expect reading.histogram.counts
    == [List.filled_by(20, bin => Int(bin is 8 | 14)), List.filled_by(20, bin => Int(bin == 11))]
  expect_age(reading.age, 2.366)

  by_width = model.read(0, 1000).histogram
  expect by_width.bins == 15 and by_width.start == 0
}

test "the start needn't be a multiple of the width" {
  reading = finished(three_tracks()).read_on(0, bins(7500, 2500, 4))
  expect reading.histogram.counts == [[1, 0, 1, 0], [0, 1, 0, 0]]
  expect reading.histogram.start == 7500 and reading.histogram.bin_width == 2500
  expect_shares(reading.measured_shares, [0.252, 0.332, 0.416, 0.0])
  expect_age(reading.age, 2.366)
}

test "a track on the edge between two bins is in the higher one" {
  model = Model.new(three_tracks())
  expect model.read_on(0, bins(10_688, 1000, 3)).histogram.counts[1] == [0, 1, 0]
  expect model.read_on(0, bins(10_689, 1000, 3)).histogram.counts[1] == [1, 0, 0]
  expect model.read_on(0, bins(11_688, 1, 1)).histogram.counts[1] == [1]
}

test "the end bins take the tracks that are outside, in the counts and in the shares" {
  model = finished(three_tracks())
  reading = model.read_on(0, bins(10_000, 1000, 4))
  expect reading.histogram.counts == [[1, 0, 0, 1], [0, 1, 0, 0]]
  expect_shares(reading.measured_shares, [0.252, 0.332, 0.0, 0.416])
  expect_age(reading.age, 2.366)

  expect model.read_on(0, bins(0, 1, 2)).histogram.counts == [[0, 2], [0, 1]]
  expect model.read_on(0, bins(1_000_000, 1_000_000, 2)).histogram.counts == [[2, 0], [1, 0]]
}

test "samples down a borehole have the same bins, even one with no tracks" {
  model = finished(study_of([rest(100 * myr)], [0, 3000, 9000]))

  cool = model.read_on(0, usual)
  expect cool.histogram.counts == [[0, 0, 0, 0, 0, 0, 0, 100_000, 100_000, 100_000, 0]]
  expect cool.measured_shares.size == 11
  expect_age(cool.age, 102.85)

  warm = model.read_on(1, usual)
  expect warm.histogram.counts.map(row => row.size) == [11] and warm.measured_shares.size == 11
  expect warm.track_count == 300_000 and warm.histogram.counts[0][1..8].sum() == 300_000
  expect_age(warm.age, 70.16)

  hot = model.read_on(2, usual)
  expect hot.histogram.counts == [List.filled(11, 0)]
  expect hot.measured_shares == List.filled(11, 0.0)
  expect hot.reset == Reset { period: 0, years: 0 }

  expect model.read_on(3, usual) fails :unknown_sample(3)
}

fn sand_bed() -> Study { mixed_sand([bury(1000, 10 * myr), rest(20 * myr)], 500) }

test "a sample that hasn't been laid down has a zero in every bin" {
  reading = Model.new(sand_bed()).read_on(0, usual)
  expect reading.histogram.counts == List.filled(6, List.filled(11, 0))
  expect reading.measured_shares == List.filled(11, 0.0)
  expect reading.histogram.start == 7000 and reading.years_since_deposit is none
}

test "a single bin has each period's tracks" {
  reading = finished(sand_bed()).read_on(0, bins(7000, 11_000, 1))
  cooling = reading.histogram.counts[4][0]
  expect reading.histogram.counts == [[45_000], [180_000], [300_000], [0], [cooling], [30_000]]
  expect (cooling - 70_800).abs() <= 1000
  expect_shares(reading.measured_shares, [1.0])
  expect_age(reading.age, 69.4)
  expect reading.memory == Memory { period: 2, years: 125 * myr }
}
