import math { pi }
import ./src/column { Boundary, Layer, Rock }
import ./src/fading { Curve }
import ./src/fixtures { apatite, bury, durango, erode, mild, myr, rest, sandstone, unfading }
import ./src/history { Event }
import ./src/mineral { Mineral }
import ./src/source { Source }
import ./src/study { Grain, Sample }
import ./tests/helpers { cool, finished, readings, study_of }

fn outcrop_age(years: Int) -> F64 { readings(study_of([rest(years)], step: myr))[0].age }

test "a study that makes no sense is refused, and the fault is named" {
  good = study_of([erode(500, myr)], [0, 29_500])
  expect Model.new(good) succeeds
  expect Model.new(Study { ..good, layers: [] }) fails :no_layers
  expect Model.new(Study { ..good, events: [] }) fails :no_events
  expect Model.new(Study { ..good, events: [erode(501, myr)] }) fails :below_column(1)
  expect Model.new(Study { ..good, events: [erode(30_000, myr)] }) fails :erodes_whole_column(0)
  expect Model.new(Study { ..good, minerals: [] }) fails :unknown_mineral(0)
  expect Model.new(Study { ..good, samples: [Sample { depth: 0, grains: [] }] }) fails :no_grains(0)
  expect Model.new(good).read(2, 1000) fails :unknown_sample(2)
  expect Model.new(good).position(2) fails :unknown_sample(2)
}

test "the sample that's at fault is named, even if it isn't the first" {
  good = study_of([rest(myr)])
  grains = [Grain { mineral: 0, rate: 1 }, Grain { mineral: 1, rate: 1 }]
  empty = good.samples + [Sample { depth: 0, grains: [] }]
  unknown = good.samples + [Sample { depth: 0, grains }]
  expect Model.new(Study { ..good, samples: empty }) fails :no_grains(1)
  expect Model.new(Study { ..good, samples: unknown }) fails :unknown_mineral(1)
}

test "a study with many faults is refused for each in turn, as the one before is mended" {
  var study = Study {
    ..study_of([erode(30_000, myr)]),
    minerals: [Mineral { ..apatite, fresh_lengths: [16] }],
    samples: [Sample { depth: 30_001, grains: [Grain { mineral: 1, rate: 3000, source: 1 }] }],
    sources: [Source { stages: [] }],
  }

  expect Model.new(Study { ..study, layers: [] }) fails :no_layers
  expect Model.new(study) fails :erodes_whole_column(0)
  study.events = [rest(myr)]
  expect Model.new(study) fails :no_stages(0)
  study.sources = [cool(myr)]
  expect Model.new(study) fails :below_column(0)
  study.samples[0].depth = 0
  expect Model.new(study) fails :unknown_mineral(0)
  study.samples[0].grains[0].mineral = 0
  expect Model.new(study) fails :unknown_source(0)
  study.samples[0].grains[0].source = 0
  expect Model.new(study) fails :keeps_no_track(0)
  study.minerals = [apatite]

  reading = readings(study)[0]
  expect reading.track_count == 6000 and reading.inherited_counts == [3000]
}

test "a sample with more grains than its tracks could be counted for is refused" {
  crowd = Sample { depth: 0, grains: List.filled(1_000_001, Grain { mineral: 0, rate: 1 }) }
  good = study_of([rest(myr)])
  expect Model.new(Study { ..good, samples: good.samples + [crowd] }) fails :too_many_grains(1)
}

test "down a quiet borehole, ages fall from the true age to zero" {
  found = readings(study_of([rest(50 * myr)], [0, 1000, 2000, 3000, 4000, 6000]))
  expect found[0].age.is_near(50.0, 2.0)
  expect found[5].age == 0.0
  for i in 1..found.size { expect found[i].age < found[i - 1].age }
}

test "deep burial resets a sample, which then dates its uplift, and shallow burial doesn't" {
  depth = each(2500, 6000)
  events = [rest(40 * myr), bury(depth, 30 * myr), erode(depth, 2 * myr), rest(20 * myr)]
  reading = readings(study_of(events, crust: 20_000, step: myr))[0]
  if depth == 6000 {
    expect reading.reset?.period is some(2) and reading.memory?.period is some(2)
    expect outcrop_age(20 * myr) < reading.age < outcrop_age(22 * myr)
  } else {
    expect reading.reset is none and reading.memory?.period is some(0)

    // Worked out separately: 84.86 if the rock warms at once, and 85.85 if it lags all that it can.
    expect 84.86 < reading.age < 85.85
  }
}

test "a sediment only records from when it's laid down" {
  // The second sample is laid down partway through a step.
  found = readings(study_of([rest(30 * myr), bury(1000, 10 * myr)], [0, 250, 1000], step: myr))
  expect found.map(reading => reading.track_count) == [0, 7500, 120_000]
  expect found[1].memory?.period is some(1)
  expect found.all(reading => reading.reset is none)
}

test "a sample's path can be followed step by step" {
  var model = Model.new(study_of([bury(200, 2 * myr), erode(50, myr)], [50], step: myr))
  var path = List<(Int, F64?)>()
  loop {
    path.push((model.years_left(), model.position(0)?.depth))
    if not model.step() { break }
  }

  expect path == [(3 * myr, none), (2 * myr, some(0.0)), (myr, some(100.0)), (0, some(50.0))]
  today = model.position(0) else panic("it has been laid down")
  expect today.celsius.is_near(11.25, 0.05)
}

test "stepping past today changes nothing" {
  var model = finished(study_of([rest(3 * myr)]))
  before = model.read(0, 1000)
  expect not model.step() and model.years_left() == 0 and model.read(0, 1000) == before
}

test "long steps don't miss the peak of a pulse of heat from below" {
  pulse = Event { ..rest(200_000), boundary: Boundary { ..mild, heat_flow: 0.5 } }
  events = [rest(50 * myr), pulse, rest(10 * myr)]
  found = readings(study_of(events, [1000], crust: 5000, step: myr))

  // Worked out separately, with 4000 steps in each event.
  expect found[0].age.is_near(49.6, 0.5)
}

fn Model.celsius(self, sample: Size) -> F64 {
  (@position(sample) else panic("it has been laid down")).celsius
}

test "each grain has its own mineral and its own rate" {
  short = Mineral { ..unfading, fresh_lengths: [10_000], standard_length: 8000 }

  // At 160 degrees, apatite keeps no track.
  study = Study {
    ..study_of([rest(10 * myr)], []),
    minerals: [apatite, short, Mineral { ..short, fresh_lengths: [20_000] }],
    samples: [
      Sample {
        depth: 6000,
        grains: [Grain { mineral: 2, rate: 7 }, Grain { mineral: 1, rate: 3 }],
      },
      Sample {
        depth: 6000,
        grains: [Grain { mineral: 0, rate: 4 }, Grain { mineral: 1, rate: 1 }],
      },
    ],
  }

  found = readings(study)
  expect found[0].grain_ages == [25.0, 12.5] and found[0].age == 21.25
  expect found[0].histogram.counts[0][20] == 70 and found[0].histogram.counts[0][10] == 30
  expect found[1].grain_ages == [0.0, 12.5] and found[1].age == 2.5
}

// With `mild`, this warms by 50 degrees in each kilometer.
const shale = Rock { ..sandstone, conductivity: 1.2 }

test "the first layer is the top one" {
  model = Model.new(Study {
    ..study_of([rest(myr)], [1000, 3000]),
    layers: [Layer { thickness: 1000, rock: shale }, Layer { thickness: 5000, rock: sandstone }],
  })

  expect model.celsius(0).is_near(60.0, 1e-9) and model.celsius(1).is_near(110.0, 1e-9)
}

test "a burial lays down its own rock" {
  mud = Event { ..rest(myr), motion: :bury(Layer { thickness: 1000, rock: shale }) }
  model = finished(study_of([mud, rest(200 * myr)], [1000, 3000], crust: 20_000, step: myr))
  expect model.celsius(0).is_near(60.0, 1e-6) and model.celsius(1).is_near(110.0, 1e-6)
}

test "the column starts in balance with the first boundary, and settles to each one in turn" {
  // Each is a surface temperature, a heat flow, and the temperature that they give at 1000 m.
  climates = [
    (-5.0, 0.024, 5.0),
    (30.0, 0.12, 80.0),
    (-273.0, 0.0, -273.0),
    (1900.0, 960.0, 401_900.0),
  ]
  events = climates.map(((surface_temperature, heat_flow, _)) => {
    Event { ..rest(300 * myr), boundary: Boundary { surface_temperature, heat_flow } }
  })

  var model = Model.new(study_of(events, [1000], crust: 20_000, step: myr))
  expect model.celsius(0).is_near(5.0, 1e-9)
  for at, (_, _, celsius) in climates {
    while model.years_left() > (3 - at) * 300 * myr { _ = model.step() }
    expect model.celsius(0).is_near(celsius, 1e-6)
  }
}

// The exact solutions are from Carslaw and Jaeger, Conduction of Heat in Solids, sections 2.4 and
// 2.9. Neither end of the column has yet felt the other.
test "a new boundary spreads from both ends of the column at the speed of conduction" {
  boundary = Boundary { surface_temperature: 30.0, heat_flow: 0.09 }
  events = [rest(500), Event { ..rest(100_000), boundary }]
  model = finished(study_of(events, [2000, 20_000], crust: 20_000, step: 500))
  reach = 2.0 * (1e-6 * 100_000.0 * 365.25 * 86_400.0).sqrt()
  expect model.celsius(0).is_near(60.0 + 20.0 * (2000.0 / reach).erfc(), 0.02)
  expect model.celsius(1).is_near(510.0 + 0.03 / 2.4 * reach / pi.sqrt(), 0.02)
}

type Celsius = Int where -50 <= it <= 1500
type SheetMeters = Int where 40 <= it <= 300
type OneToFour = Int where 1 <= it <= 4

// A sheet that arrives at once makes a step in temperature, which spreads as in section 2.4.
test "rock that's laid down suddenly has its own event's temperature" (
  before: Celsius,
  after: Celsius,
  thickness: SheetMeters,
  years: OneToFour,
  cell: OneToFour,
) {
  first = Boundary { surface_temperature: F64(before), heat_flow: 0.0 }
  boundary = Boundary { surface_temperature: F64(after), heat_flow: 0.0 }
  events = [
    Event { ..rest(1), boundary: first },
    Event { ..bury(thickness, years), boundary },
    Event { ..rest(100), boundary },
  ]

  depths = [thickness / 2, thickness, thickness + 50, thickness + 150]
  model = finished(study_of(events, depths, crust: 601, step: 1, cell: cell))
  reach = 2.0 * (1e-6 * (100.0 + F64(years) / 2.0) * 365.25 * 86_400.0).sqrt()
  for sample, depth in depths {
    share = ((F64(depth - thickness) / reach).erf() + (F64(depth + thickness) / reach).erf()) / 2.0
    exact = F64(after) + F64(before - after) * share
    expect model.celsius(sample).is_near(exact, 1e-6 + 0.015 * F64(before - after).abs())
  }
}

type Milliwatts = Int where 0 <= it <= 1000
type Millennia = Int where 1 <= it <= 2000

// Returns the temperatures down a column, after it has been at rest and then had some events.
fn temperatures_after(events: [Event]) -> List<F64> {
  history = [rest(10 * myr)] + events
  depths = [500, 2000, 3500, 5000]
  model = finished(study_of(history, depths, crust: 5000, step: 10 * myr, cell: 250))
  List.filled_by(4, sample => model.celsius(sample))
}

test "an event that's shorter than a step heats the column as it would in 200 parts" (
  surface: Celsius,
  flow: Milliwatts,
  millennia: Millennia,
) {
  changed = Boundary { surface_temperature: F64(surface), heat_flow: F64(flow) / 1000.0 }
  boundary = each(
    Boundary { ..mild, surface_temperature: changed.surface_temperature },
    Boundary { ..mild, heat_flow: changed.heat_flow },
    changed,
  )

  whole = temperatures_after([Event { ..rest(1000 * millennia), boundary }])
  parts = temperatures_after(List.filled(200, Event { ..rest(5 * millennia), boundary }))
  for i, celsius in whole { expect celsius.is_near(parts[i], 4.0) }
}

test "the column has cells of the study's size" {
  granite = Rock { conductivity: 3.0, heat_capacity: 2.3e6, heat_production: 3e-6 }

  // The exact temperature at 500 m is 22.375. Inside a cell, it's read off a straight line.
  (cell, celsius) = each((100, 22.375), (1000, 22.25), (5000, 21.25))
  model = Model.new(Study {
    ..study_of([rest(myr)], [500], cell: cell),
    layers: [Layer { thickness: 5000, rock: granite }],
  })

  expect model.celsius(0).is_near(celsius, 1e-9)
}

test "a hardy mineral fades at temperatures far above apatite's" {
  hardy = Mineral { ..apatite, curve: Curve { ..durango, c1: 0.000095 } }
  found = readings(Study { ..study_of([rest(10 * myr)], [10_000, 20_000]), minerals: [hardy] })

  // They're at 260 and 510 degrees.
  expect found[0].track_count == 30_000 and found[1].track_count == 0
}

test "a sediment remembers no further back than when it was laid down" {
  events = [rest(30 * myr), bury(1000, 10 * myr), rest(5 * myr)]
  found = readings(study_of(events, [250, 1000], step: myr))
  expect found[0].memory == Memory { period: 1, years: 7_500_000 }
  expect found[1].memory == Memory { period: 0, years: 45 * myr }
}

test "each problem is put in words, with the index that's at fault" {
  expect describe(:no_layers) == "the column has no layers"
  expect describe(:no_events) == "the history has no events"
  expect describe(:too_long(1)) == "events[1] takes the history past 5 billion years"
  expect describe(:erodes_whole_column(2)) == "events[2] erodes the whole column"
  expect describe(:below_column(3)) == "samples[3] is below the base of the column"
  expect describe(:no_grains(4)) == "samples[4] has no grains"
  expect describe(:unknown_mineral(5)) == "samples[5] has a grain whose mineral isn't in the list"
  expect describe(:unknown_sample(6)) == "there's no samples[6]"
  expect describe(:too_many_grains(7)) == "samples[7] has more than a million grains"
  expect describe(:too_thick) == "the column gets more than 72 billion kilometers thick"
  expect describe(:no_stages(8)) == "sources[8] has no stages"
  expect describe(:source_too_long(9)) == "sources[9] and the events last over 5 billion years"
  expect describe(:unknown_source(10)) == "samples[10] has a grain whose source isn't in the list"
  expect describe(:keeps_no_track(11)) == "minerals[11] can't keep a track for a year at 0 degrees"
}
