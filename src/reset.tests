import ./crystal { Crystal }
import ./fading { Curve }
import ./fixtures { apatite, blank, durango, from_source, myr, tracks_in }
import ./mineral { Mineral }
import ./units { Nanometers }

// This survives about 100 degrees more than apatite does.
const hardy = Mineral { ..apatite, curve: Curve { ..durango, c1: 0.00013 } }

// Takes grains through a period of ten million years at each temperature, in one step each.
fn reset_after(
  crystals: [Crystal],
  temperatures: [F64],
  deposit: Years = 0,
  span: Span = 10 * myr,
) -> Reset? {
  var specimen = Specimen.new(0, deposit, crystals)
  for period, celsius in temperatures {
    specimen.hold_until((period + 1) * 10 * myr, celsius, period)
  }

  all = specimen.crystals.flat_map(tracks_in)
  last_reset(specimen, all.min_by(tracks => tracks.formed_at), span)
}

fn ago(myrs: Int, period: Size) -> Reset { Reset { period, years: myrs * myr } }

test "heat that erases every earlier track resets a sample, and milder heat doesn't" {
  expect reset_after([blank(apatite)], [20.0, 150.0, 20.0]) == ago(10, period: 1)
  expect reset_after([blank(apatite)], [20.0, 20.0, 150.0]) == ago(0, period: 2)
  expect reset_after([blank(apatite)], [20.0, 100.0, 20.0]) is none
}

test "a sample stays reset as new tracks gather" {
  expect reset_after([blank(apatite)], [20.0, 150.0, 20.0, 20.0, 90.0]) == ago(30, period: 1)
}

test "one grain that keeps its tracks stops a reset" {
  expect reset_after([blank(apatite), blank(hardy)], [20.0, 150.0]) is none
  expect reset_after([blank(hardy), blank(apatite)], [20.0, 150.0]) is none
  expect reset_after([blank(apatite), blank(hardy)], [20.0, 300.0]) == ago(0, period: 1)
}

test "a sample that's hot from its first step is reset, if it has formed a track" {
  expect reset_after([blank(apatite)], [150.0]) == ago(0, period: 0)
  expect reset_after([blank(apatite)], [20.0, 20.0, 150.0], deposit: 20 * myr) == ago(0, period: 2)

  // Its first track takes half a million years.
  expect reset_after([blank(apatite, 1)], [200.0, 20.0], deposit: 9_500_001) is none
  expect reset_after([blank(apatite, 1)], [200.0, 20.0], deposit: 9_500_000) == ago(10, period: 0)
}

test "losing only the oldest tracks isn't a reset" {
  var specimen = Specimen.new(0, 0, [blank(apatite)])
  for period in 0..30 { specimen.hold_until((period + 1) * myr, 110.0, period) }
  all = tracks_in(specimen.crystals[0])
  expect all[0].period > 0
  expect last_reset(specimen, all[0], myr) is none
}

test "a later step counts if it ends just the span after, and not a year later" {
  // At 109 degrees, the longest track lasts for one and a half of these steps.
  temperatures = [109.0, 109.0, 20.0]
  expect reset_after([blank(apatite)], temperatures, span: 10 * myr) == ago(20, period: 0)
  expect reset_after([blank(apatite)], temperatures, span: 10 * myr - 1) is none
}

test "the longest fresh length has to go, even if no track has taken it" {
  // The grain's one track takes the middle length, and keeps about half of it.
  fresh_lengths: List<Nanometers> = [10_000, 10_000, each(10_000, 20_000)]
  crystals = [blank(Mineral { ..apatite, fresh_lengths }, 1)]
  reset = reset_after(crystals, [124.0], deposit: 9 * myr)
  expect (reset is none) == fresh_lengths.has(20_000)
}

test "a grain that has no detectable track even when it's cold doesn't stop a reset" {
  blind = blank(Mineral { ..apatite, detection_limit: 17_001 })
  expect reset_after([blind, blank(apatite)], [20.0, 150.0, 20.0]) == ago(10, period: 1)
  expect reset_after([blind], [20.0, 20.0]) == ago(0, period: 1)
}

test "heat in a source doesn't reset a sample, and heat that erases its inherited tracks does" {
  expect reset_after([from_source(200.0, 10 * myr)], [20.0]) is none
  expect reset_after([from_source(20.0, 10 * myr)], [150.0, 20.0]) == ago(10, period: 0)
}

test "time in a source counts toward a sample's first track, even in its slowest grain" {
  // The sample has 100,000 years of heat, which is too few for either grain alone.
  years = each(399_999, 400_000, 10 * myr)
  crystals = [blank(apatite, 2), from_source(20.0, years, rate: 1)]
  reset = reset_after(crystals, [200.0, 20.0], deposit: 9_900_000)
  expect reset == if years < 400_000 { none } else { some(ago(10, period: 0)) }
}
