import ./crystal { Crystal, Mineral }
import ./fading { Curve }
import ./fixtures { apatite, durango, myr }

// This survives about 100 degrees more than apatite does.
const hardy = Mineral { ..apatite, curve: Curve { ..durango, c1: 0.00013 } }

fn grain(mineral: Mineral, rate: Int = 100) -> Crystal {
  Crystal.new(Frozen.of(Kinetics.new(mineral)), rate)
}

// Takes grains through a period of ten million years at each temperature, in one step each.
fn reset_after(crystals: [Crystal], temperatures: [F64], deposit: Years = 0) -> Reset? {
  var specimen = Specimen.new(0, deposit, crystals)
  for period, celsius in temperatures {
    specimen.hold_until((period + 1) * 10 * myr, celsius, period)
  }

  last_reset(specimen, specimen.detectable_tracks(), 10 * myr)
}

fn ago(myrs: Int, period: Size) -> Reset { Reset { period, years: myrs * myr } }

test "heat that erases every earlier track resets a sample, and milder heat doesn't" {
  expect reset_after([grain(apatite)], [20.0, 150.0, 20.0]) == ago(10, period: 1)
  expect reset_after([grain(apatite)], [20.0, 20.0, 150.0]) == ago(0, period: 2)
  expect reset_after([grain(apatite)], [20.0, 100.0, 20.0]) is none
}

test "a sample stays reset as new tracks gather" {
  expect reset_after([grain(apatite)], [20.0, 150.0, 20.0, 20.0, 90.0]) == ago(30, period: 1)
}

test "one grain that keeps its tracks stops a reset" {
  expect reset_after([grain(apatite), grain(hardy)], [20.0, 150.0]) is none
  expect reset_after([grain(hardy), grain(apatite)], [20.0, 150.0]) is none
  expect reset_after([grain(apatite), grain(hardy)], [20.0, 300.0]) == ago(0, period: 1)
}

test "a sample that's hot from its first step is reset, if it has formed a track" {
  expect reset_after([grain(apatite)], [150.0]) == ago(0, period: 0)
  expect reset_after([grain(apatite)], [20.0, 20.0, 150.0], deposit: 20 * myr) == ago(0, period: 2)

  // Its first track takes half a million years.
  expect reset_after([grain(apatite, 1)], [200.0, 20.0], deposit: 9_500_001) is none
  expect reset_after([grain(apatite, 1)], [200.0, 20.0], deposit: 9_500_000) == ago(10, period: 0)
}

test "losing only the oldest tracks isn't a reset" {
  var specimen = Specimen.new(0, 0, [grain(apatite)])
  for period in 0..30 { specimen.hold_until((period + 1) * myr, 110.0, period) }
  all = specimen.detectable_tracks()
  expect all[0].period > 0
  expect last_reset(specimen, all, myr) is none
}
