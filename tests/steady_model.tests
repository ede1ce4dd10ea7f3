// Compares one grain with a plain model that follows each track by itself, and calls none of the
// library's code. The rock here stores almost no heat, so this model can use the steady gradient.
// Unlike the one in plain_model.tests, it isn't told when the library's steps end.

import ../src/column { Layer, Rock }
import ../src/fixtures { mild, sandstone }
import ../src/history { Event, Motion }
import ../src/study { Study }
import ./helpers { readings, study_of }

// The plain model's unit of time is a tick, in which a grain forms one track.
const years_per_tick = 250_000
const seconds_per_tick = 250_000.0 * 365.25 * 86_400.0

type Hundreds = Int where -30 <= it <= 30
type Ticks = Int where 30 <= it <= 60
data Move { hundreds_of_meters: Hundreds, ticks: Ticks }
type Moves = List<Move> where 1 <= it.size <= 4
type Deep = Int where 0 <= it <= 50

data Track { period: Int, fresh: F64, fraction: F64 }

// Laslett's fit, solved for the fraction that's left, and for the time that leaves a fraction.
fn fraction_after(seconds: F64, kelvin: F64) -> F64 {
  g = -4.87 + 0.000168 * kelvin * (seconds.ln() + 28.12)
  max(0.0, 1.0 - 2.7 * (1.0 + 0.35 * g).pow(1.0 / 0.35)).pow(1.0 / 2.7)
}

fn seconds_to_leave(fraction: F64, kelvin: F64) -> F64 {
  g = (((1.0 - fraction.pow(2.7)) / 2.7).pow(0.35) - 1.0) / 0.35
  ((g + 4.87) / (0.000168 * kelvin) - 28.12).exp()
}

// Returns the detectable tracks, in a world that's warmer than it should be by `error` degrees.
fn plain_tracks(moves: [Move], final_depth: Int, error: F64) -> List<Track> {
  var depth = F64(final_depth - 100 * moves.sum(move => move.hundreds_of_meters))
  var tracks = List<Track>()
  for period, move in moves {
    half_tick = 50.0 * F64(move.hundreds_of_meters) / F64(move.ticks)
    for _ in 0..move.ticks {
      kelvin = 283.15 + 0.025 * (depth + half_tick) + error
      for edit track in tracks {
        if track.fraction > 0.0 {
          seconds = seconds_to_leave(track.fraction, kelvin) + seconds_per_tick
          track.fraction = fraction_after(seconds, kelvin)
        }
      }

      fresh = [16_000.0, 17_000.0, 15_000.0][tracks.size % 3]
      tracks.push(Track { period, fresh, fraction: fraction_after(seconds_per_tick / 2.0, kelvin) })

      // Rock above the surface has been eroded or isn't there yet, so the sample is younger rock.
      if depth + half_tick < -1e-6 { tracks.clear() }
      depth += 2.0 * half_tick
    }
  }

  tracks.filter(track => track.fresh * track.fraction >= 7000.0)
}

fn plain_age(tracks: [Track]) -> F64 {
  var myr = 0.0
  for track in tracks { myr += 0.25 * track.fresh * track.fraction / 14_800.0 }
  myr
}

fn study_along(moves: [Move], depth: Int) -> Study {
  rock = Rock { ..sandstone, heat_capacity: 1e3 }
  events = moves.map(move => {
    meters = 100 * move.hundreds_of_meters
    motion: Motion = match meters.sign() {
      1 => :bury(Layer { thickness: meters, rock })
      0 => :rest
      else => :erode(-meters)
    }

    Event { duration: move.ticks * years_per_tick, motion, boundary: mild }
  })

  Study {
    ..study_of(events, [depth], rate: 4, step: years_per_tick, cell: 500),
    layers: [Layer { thickness: 20_000, rock }],
  }
}

// A small change of temperature can push many tracks past the detection limit at once, so the
// answer has to lie between the plain ones for a tenth of a degree warmer and cooler. A deposit can
// fall inside a tick, which the two may round differently, so one track is allowed too.
test "ages and each period's tracks agree with the plain model" (moves: Moves, hundreds: Deep) {
  reading = readings(study_along(moves, 100 * hundreds))[0]

  warmer = plain_tracks(moves, 100 * hundreds, 0.1)
  cooler = plain_tracks(moves, 100 * hundreds, -0.1)
  may_be_sediment = hundreds < moves.sum(move => max(0, move.hundreds_of_meters))
  one_track = Int(may_be_sediment)
  slack = 0.3 * F64(one_track) + 0.001 * reading.age
  expect plain_age(warmer) - slack <= reading.age <= plain_age(cooler) + slack

  for period, row in reading.histogram.counts {
    fewest = warmer.count(track => track.period == period) - one_track
    most = cooler.count(track => track.period == period) + one_track
    expect fewest <= row.sum() <= most
  }
}
