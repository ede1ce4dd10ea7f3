// Checks the tracks that grains inherit from their sources, through the calls that C makes.

import ../fission { Model }
import ../src/fixtures { bury, erode, myr, ramp, rest, rest_at, steady }
import ../src/reading { Memory, Reading }
import ../src/reset { Reset }
import ../src/source { Source }
import ../src/study { Grain, Sample, Study }
import ./helpers { cool, expect_age, fed_by, mixed_sand, readings, study_of, three_tracks }

fn expect_ages(found: [F64], expected: [F64]) {
  expect found.size == expected.size
  for i, age in expected { expect_age(found[i], age) }
}

fn row_totals(reading: Reading) -> List<Int> { reading.histogram.counts.map(row => row.sum()) }

test "a cool bed's grains date from their sources" {
  reading = readings(mixed_sand([bury(1000, 10 * myr), rest(20 * myr)], 500))[0]
  expect_ages(reading.grain_ages + [reading.age], [25.45, 126.4, 56.3, 69.4])

  totals = row_totals(reading)
  expect totals == [45_000, 180_000, 300_000, 0, totals[4], 30_000]
  expect (totals[4] - 70_800).abs() <= 1000
  expect reading.inherited_counts == [0, 300_000, totals[4] + 30_000]
  expect reading.years_since_deposit == 25 * myr
  expect reading.memory == Memory { period: 2, years: 125 * myr } and reading.reset is none
}

fn buried_sand(meters: Int) -> Study {
  burial = [bury(meters, 10 * myr), rest(30 * myr), erode(meters, 5 * myr)]
  mixed_sand([bury(1000, 10 * myr)] + burial + [rest(20 * myr)], 500)
}

test "burial shortens inherited tracks" {
  reading = readings(buried_sand(2900))[0]
  expect_ages(reading.grain_ages, [55.7, 121.5, 77.4])
  expect reading.memory == Memory { period: 5, years: 170 * myr } and reading.reset is none
}

test "deep burial erases inherited tracks, and resets the sample" {
  reading = readings(buried_sand(4100))[0]
  expect_ages(reading.grain_ages, [24.9, 24.9, 24.9])
  expect row_totals(reading)[5..] == [0, 0, 0, 0] and reading.inherited_counts == [0, 0, 0]

  reset = reading.reset else panic("it wasn't reset")
  expect reset.period == 2 and 25_500_000 <= reset.years <= 26_500_000
}

test "river sand is empty until it's laid down, and then has its sources' ages" {
  var model = Model.new(mixed_sand([bury(100, myr)], 0))
  while model.years_left() > 0 {
    early = model.read(0, 1000)
    expect early.track_count == 0 and early.memory is none and early.reset is none
    expect early.age == 0.0 and early.grain_ages == [0.0, 0.0, 0.0] and early.lengths is none
    expect early.histogram.counts == [[], [], [], [], []] and early.measured_shares.is_empty()
    expect early.inherited_counts == [0, 0, 0] and early.years_since_deposit is none
    _ = model.step()
  }

  today = model.read(0, 1000)
  expect today.years_since_deposit == 0
  expect_ages(today.grain_ages, [0.0, 102.85, 31.3])
}

test "one source feeds beds of different ages, and the first column" {
  (depth, myrs) = each((250, 2.5), (730, 7.3), (1000, 10.0), (1200, 10.0))
  reading = readings(fed_by(study_of([bury(1000, 10 * myr)], [depth]), [cool(40 * myr)]))[0]
  years = reading.years_since_deposit else panic("it has been laid down")
  expect F64(years) == myrs * 1e6 and reading.inherited_counts == [120_000]
  expect reading.memory == Memory { period: 1, years: years + 40 * myr }
}

// Returns the period and the bin of each track.
fn cells(reading: Reading) -> List<(Int, Int)> {
  var found = List<(Int, Int)>()
  for period, row in reading.histogram.counts {
    for bin, count in row { found.append(List.filled(count, (period, bin))) }
  }

  found
}

test "the rounding and the turn through the fresh lengths carry on when a grain is laid down" {
  var model = Model.new(three_tracks())
  first = model.read(0, 1000)
  expect first.track_count == 1 and cells(first) == [(1, 11)]
  expect first.inherited_counts == [1] and first.years_since_deposit == 0

  model.run()
  today = model.read(0, 1000)
  expect today.track_count == 3 and cells(today) == [(0, 8), (0, 14), (1, 11)]
  expect today.inherited_counts == [1] and today.years_since_deposit == 1_400_000
}

test "a sample remembers its oldest source, and the lower of two that are as old" {
  sources = [cool(20 * myr), cool(60 * myr), cool(60 * myr)]
  outcrop = study_of([rest(10 * myr)])
  three = readings(fed_by(outcrop, sources, [some(2), some(0), some(1)]))[0]
  expect three.memory == Memory { period: 2, years: 70 * myr }

  two = readings(fed_by(outcrop, sources, [some(2), some(0)]))[0]
  expect two.memory == Memory { period: 3, years: 70 * myr }
  expect two.histogram.counts[2] == List.filled(two.histogram.bins, 0)
}

test "a source that ends hot erases its tracks, and doesn't reset the sample" {
  source = Source { stages: [steady(10.0, 100 * myr), ramp(10.0, 200.0, 100_000)] }
  reading = readings(fed_by(study_of([rest(10 * myr)]), [source]))[0]
  expect_ages(reading.grain_ages, [10.44])
  expect row_totals(reading)[1] == 0 and reading.reset is none
}

test "a sample that has only formed tracks in its source can be reset" {
  study = study_of([rest_at(200.0, 100_000)], rate: 1)
  expect readings(study)[0].reset is none

  reading = readings(fed_by(study, [cool(100 * myr)]))[0]
  expect reading.track_count == 0 and reading.reset == Reset { period: 0, years: 0 }
}

test "a source that's too long or has no stages is refused, though no grain names it" {
  study = study_of([rest(100 * myr)], step: 100 * myr)
  longest = cool(4900 * myr)
  in_two = Source { stages: longest.stages + [steady(10.0, 1)] }
  too_long = each(cool(4900 * myr + 1), in_two)
  expect Model.new(Study { ..study, sources: [longest, longest] }) succeeds
  expect Model.new(Study { ..study, sources: [longest, too_long] }) fails :source_too_long(1)
  expect Model.new(Study { ..study, sources: [longest, Source { stages: [] }] }) fails :no_stages(1)
}

test "a grain that names an unknown source is refused, and its sample is named" {
  outcrop = study_of([rest(myr)])
  good = fed_by(outcrop, [cool(myr), cool(myr)], [some(1)])
  bad = fed_by(outcrop, good.sources, [none, some(2)])
  expect Model.new(bad) fails :unknown_source(0)
  expect Model.new(Study { ..good, samples: good.samples + bad.samples }) fails :unknown_source(1)
  expect Model.new(fed_by(outcrop, [])) fails :unknown_source(0)
}

// Taking a grain through this source would be billions of steps.
test "a source takes no time if no grain names it, or if the study is refused" {
  unused = Study { ..study_of([rest(1)], step: 1), sources: [cool(4900 * myr)] }
  expect Model.new(unused) succeeds

  named = Sample { depth: 0, grains: [Grain { mineral: 0, rate: 3000, source: 0 }] }
  samples = [named, Sample { depth: 0, grains: [] }]
  expect Model.new(Study { ..unused, samples }) fails :no_grains(1)
}
