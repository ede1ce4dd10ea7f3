// Compares ages near lava or a pulse of heat with those that exact conduction gives. Unlike the
// plain model, this isn't told the library's steps, so it shows the error that they cause.
//
// Each study has one rock, which rests, has one hot event, and rests again. The solutions are for a
// half-space, from Carslaw and Jaeger, Conduction of Heat in Solids, sections 2.4 and 15.2.

import math { pi }
import random
import ../src/column { Layer, Rock }
import ../src/fixtures { apatite, mild, myr, rest, rest_at }
import ../src/history { Event, Motion }
import ../src/study { Study }
import ./helpers { expect_age_between, readings, study_of }
import ./plain_heat { seconds_per_year }
import ./plain_tracks { PlainSample }

const years_before = 20 * myr
const years_after = 10 * myr
const rate = 3

// The surface is `jump` degrees hotter for some years, and rises by `meters`, which may be
// negative.
data Heating { rock: Rock, jump: F64, years: Int, meters: Int }

fn Heating.diffusivity(self) -> F64 { @rock.conductivity / @rock.heat_capacity * seconds_per_year }

fn Heating.reach(self, years: F64) -> F64 { 2.0 * (@diffusivity() * years).sqrt() }

// The temperature is `usual + share * jump`.
data Warmth { usual: F64, share: F64 }

// Returns the warmth at a depth, some years into the event.
fn Heating.during(self, depth: F64, years: F64) -> Warmth {
  speed = F64(@meters) / F64(@years)
  (ahead, behind) = (depth - speed * years, depth + speed * years)
  direct = (ahead / @reach(years)).erfc()
  mirrored = (speed * depth / @diffusivity()).exp() * (behind / @reach(years)).erfc()
  meters_of_gradient = ahead + (behind * mirrored - ahead * direct) / 2.0
  Warmth {
    usual: mild.surface_temperature + mild.heat_flow / @rock.conductivity * meters_of_gradient,
    share: (direct + mirrored) / 2.0,
  }
}

// Returns the warmth some years after the event, by adding up the heat that it left at each depth.
fn Heating.after(self, depth: F64, years: F64) -> Warmth {
  reach = @reach(years)
  gradient = mild.heat_flow / @rock.conductivity
  top = max(0.0, depth - 5.0 * reach)
  bottom = min(depth + 5.0 * reach, F64(max(0, @meters)) + 5.0 * @reach(F64(@years)))
  slice = max(0.0, bottom - top) / 200.0

  // Below the event's reach, the old gradient has just moved with the rock.
  moved = F64(@meters) * (depth / reach).erf()
  var warmth = Warmth { usual: mild.surface_temperature + gradient * (depth - moved), share: 0.0 }
  for i in 0..200 {
    from = top + (F64(i) + 0.5) * slice
    left = @during(from, F64(@years))
    spread = (-((depth - from) / reach).powi(2)).exp() - (-((depth + from) / reach).powi(2)).exp()
    weight = slice * spread / (reach * pi.sqrt())
    warmth.share += weight * left.share
    warmth.usual += weight
      * (left.usual - mild.surface_temperature - gradient * (from - F64(@meters)))
  }

  warmth
}

// Returns when each of many short steps ends, and the warmth at its middle, for today's depth.
fn Heating.path(self, depth: Int) -> List<(Int, Warmth)> {
  first_depth = F64(depth - @meters)
  usual = mild.surface_temperature + mild.heat_flow / @rock.conductivity * first_depth
  var path = List.filled_by(20, i => ((i + 1) * years_before / 20, Warmth { usual, share: 0.0 }))
  for i in 0..100 {
    (start, end) = (@years * i / 100, @years * (i + 1) / 100)
    middle = F64(start + end) / 2.0
    risen = F64(@meters) * middle / F64(@years)
    path.push((years_before + end, @during(first_depth + risen, middle)))
  }

  var start = 0
  while start < years_after {
    end = min(years_after, start + max(@years / 100, start / 8))
    path.push((years_before + @years + end, @after(F64(depth), F64(start + end) / 2.0)))
    start = end
  }

  path
}

fn Heating.study(self, depth: Int, cell: Int) -> Study {
  motion: Motion = match @meters.sign() {
    1 => :bury(Layer { thickness: @meters, rock: @rock })
    0 => :rest
    else => :erode(-@meters)
  }

  hot = Event { ..rest_at(mild.surface_temperature + @jump, @years), motion }
  Study {
    ..study_of([rest(years_before), hot, rest(years_after)], [depth], rate, cell: cell),
    layers: [Layer { thickness: 30_000, rock: @rock }],
  }
}

// Returns the age, and whether the sample is reset.
fn exact_reading(study: Study, path: [(Int, Warmth)], jump: F64) -> (F64, Bool) {
  var sample = PlainSample.new(study, 0), start = 0
  for (end, warmth) in path {
    sample.hold(study, start, end, warmth.usual + warmth.share * jump)
    start = end
  }

  age = F64(sample.detectable().sum(track => track.length)) / F64(rate * apatite.standard_length)
  (age, sample.reset_at(study.reset_span) is not none)
}

test "near lava or a pulse of 100 years or more, an age is exact for a jump within 1%" (seed: u64) {
  set_time_limit(120s)
  var rng = random.new(seed)
  conductivity = 1.5 + 2.0 * rng.float()
  heating = Heating {
    rock: Rock { conductivity, heat_capacity: 2.4e6, heat_production: 0.0 },
    jump: 150.0 + 1800.0 * rng.float().powi(2),
    years: 100 + rng.below(1 << rng.below(14)),
    meters: [0, 1 + rng.below(200), -1 - rng.below(100)][rng.below(3)],
  }

  // Rock that's about this far down peaks near the temperature that erases its tracks.
  edge = heating.reach(F64(heating.years) * heating.jump / 700.0)
  below = (edge * (0.4 + 0.8 * rng.float())).to_int_clamped(0, 30_000)
  depth = max(0, heating.meters) + below
  study = heating.study(depth, 20 + rng.below(81))
  reading = readings(study)[0]

  path = heating.path(depth)
  (youngest, may_be_reset) = exact_reading(study, path, 1.01 * heating.jump)
  (oldest, must_be_reset) = exact_reading(study, path, 0.99 * heating.jump)
  expect_age_between(reading.age, youngest, oldest)
  expect if reading.reset is none { not must_be_reset } else { may_be_reset }
}
