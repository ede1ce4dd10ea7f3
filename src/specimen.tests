import ./crystal { Kinetics, Mineral }
import ./fading { Curve }
import ./fixtures { apatite, durango, myr }

// This survives about 100 degrees more than apatite does.
const hardy = Mineral { ..apatite, curve: Curve { ..durango, c1: 0.00013 } }

fn grain(mineral: Mineral, rate: Int = 100) -> Crystal {
  Crystal.new(Frozen.of(Kinetics.new(mineral)), rate)
}

// Takes grains through a period of ten million years at each temperature.
fn reset_after(crystals: [Crystal], temperatures: [F64], deposit: Years = 0) -> Size? {
  var specimen = Specimen.new(0, deposit, crystals)
  for period, celsius in temperatures {
    specimen.hold_until((period + 1) * 10 * myr, celsius)
    specimen.end_period()
  }

  specimen.reset_in
}

test "heat that erases every earlier track resets a sample, and milder heat doesn't" {
  expect reset_after([grain(apatite)], [20.0, 150.0, 20.0]) is some(2)
  expect reset_after([grain(apatite)], [20.0, 20.0, 150.0]) is some(2)
  expect reset_after([grain(apatite)], [20.0, 100.0, 20.0]) is none
}

test "a sample stays reset as new tracks gather" {
  expect reset_after([grain(apatite)], [20.0, 150.0, 20.0, 20.0, 90.0]) is some(2)
}

test "one grain that keeps its tracks stops a reset" {
  expect reset_after([grain(apatite), grain(hardy)], [20.0, 150.0]) is none
  expect reset_after([grain(hardy), grain(apatite)], [20.0, 150.0]) is none
  expect reset_after([grain(apatite), grain(hardy)], [20.0, 300.0]) is some(1)
}

test "a sample that had no earlier tracks isn't reset" {
  expect reset_after([grain(apatite)], [150.0]) is none
  expect reset_after([grain(apatite)], [20.0, 20.0, 150.0], deposit: 20 * myr) is none

  // Its first track would take half a million years.
  expect reset_after([grain(apatite, 1)], [20.0, 150.0], deposit: 9_600_000) is none
}

test "losing only the oldest tracks isn't a reset" {
  var specimen = Specimen.new(0, 0, [grain(apatite)])
  for period in 0..30 {
    specimen.hold_until((period + 1) * myr, 110.0)
    specimen.end_period()
  }

  expect specimen.crystals[0].detectable_tracks()[0].period > 0
  expect specimen.reset_in is none
}

test "a sample that's laid down during a step only forms tracks for the rest of it" {
  var specimen = Specimen.new(0, 13 * myr, [grain(apatite)])
  specimen.hold_until(10 * myr, 20.0)
  specimen.hold_until(20 * myr, 20.0)
  expect specimen.crystals[0].detectable_tracks().sum(tracks => tracks.count) == 700
}
