import ./fixtures { apatite, blank, from_source, myr, unfading }
import ./mineral { Mineral }
import ./units { Nanometers }

fn unfading_grain(fresh_lengths: List<Nanometers>, rate: Int) -> Crystal {
  blank(Mineral { ..unfading, fresh_lengths, standard_length: 10_000 }, rate)
}

// Takes grains through a period of ten million years at each temperature, in ten steps each.
fn reading_after(crystals: [Crystal], temperatures: [F64]) -> Reading {
  var specimen = Specimen.new(0, 0, crystals)
  for period, celsius in temperatures {
    for step in 1..=10 {
      specimen.hold_until((period * 10 + step) * myr, celsius, period)
    }
  }

  measure(specimen, temperatures.size, :to_longest(10_000), 10 * myr)
}

fn apatite_after(temperatures: [F64]) -> Reading {
  reading_after([blank(apatite, 300)], temperatures)
}

test "tracks of the standard's length give the true age, and shorter ones a younger age" {
  reading = reading_after([unfading_grain([10_000], 10), unfading_grain([8000], 30)], [20.0, 20.0])
  expect reading.grain_ages == [20.0, 16.0]
  expect reading.age == 17.0
  expect reading.track_count == 800
}

test "a track that's three times as long is measured three times as often, and counted once" {
  reading = reading_after([unfading_grain([8000, 24_000, 6999], 30)], [20.0])
  expect reading.histogram.counts == [[100, 0, 100]]
  expect reading.measured_shares.map(share => share.round_to(9)) == [0.25, 0.0, 0.75]

  lengths = reading.lengths else panic("it has tracks")
  expect lengths.mean == 20_000.0
  expect lengths.deviation.is_near(4000.0 * 3.0.sqrt(), 1e-6)
}

test "a sample that stayed cool remembers its first period" {
  reading = apatite_after([20.0, 90.0, 20.0])
  expect reading.memory == Memory { period: 0, years: 30 * myr }
  expect reading.reset is none
}

test "a reset sample remembers only what came after the heat" {
  reading = apatite_after([20.0, 150.0, 20.0, 20.0])
  expect reading.memory == Memory { period: 2, years: 20 * myr }
  expect reading.reset == Reset { period: 1, years: 20 * myr }
  expect reading.histogram.counts == [[0, 0], [0, 0], [0, 3000], [0, 3000]]
}

test "a sample that's still hot has an age of zero, and nothing to measure" {
  reading = apatite_after([20.0, 200.0])
  expect reading.age == 0.0 and reading.track_count == 0 and reading.measured_shares.is_empty()
  expect reading.lengths is none and reading.memory is none
  expect reading.reset == Reset { period: 1, years: 0 }
}

test "a sample remembers its oldest track, and the lowest period if two are as old" {
  crystals = [(3, 60), (1, 20), (2, 60)].map(((period, myrs)) => {
    from_source(20.0, myrs * myr, 300, period)
  })

  specimen = Specimen.new(0, 0, crystals)
  expect measure(specimen, 4, :to_longest(10_000), myr).memory
    == Memory { period: 2, years: 60 * myr }
}
