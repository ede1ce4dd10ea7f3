import ./src/column { Boundary }
import ./src/fixtures { apatite, bury, erode, mild, myr, rest, sandstone }

// A study of 20 km of sandstone, with one grain of apatite in a sample at each depth.
fn study_of(events: [Event], depths: [Int]) -> Study {
  Study {
    layers: [Layer { thickness: 20_000, rock: sandstone }],
    events,
    minerals: [apatite],
    samples: depths.map(depth => Sample { depth, grains: [Grain { mineral: 0, rate: 3000 }] }),
    resolution: Resolution { step: myr, cell: 100 },
  }
}

fn readings(study: Study) -> List<Reading> {
  var model = Model.new(study)
  model.run()
  List.filled_by(study.samples.size, sample => model.read(sample, 1000))
}

fn outcrop_age(years: Int) -> F64 { readings(study_of([rest(years)], [0]))[0].age }

test "a study that makes no sense is refused, and the fault is named" {
  good = study_of([erode(500, myr)], [0, 19_500])
  expect Model.new(good) succeeds
  expect Model.new(Study { ..good, layers: [] }) fails :no_layers
  expect Model.new(Study { ..good, events: [] }) fails :no_events
  expect Model.new(Study { ..good, events: [erode(501, myr)] }) fails :below_column(1)
  expect Model.new(Study { ..good, events: [erode(20_000, myr)] }) fails :erodes_whole_column(0)
  expect Model.new(Study { ..good, minerals: [] }) fails :unknown_mineral(0)
  expect Model.new(Study { ..good, samples: [Sample { depth: 0, grains: [] }] }) fails :no_grains(0)
  expect Model.new(good).read(2, 1000) fails :unknown_sample(2)
  expect Model.new(good).position(2) fails :unknown_sample(2)
}

test "down a quiet borehole, ages fall from the true age to zero" {
  found = readings(study_of([rest(50 * myr)], [0, 1000, 2000, 3000, 4000, 6000]))
  expect found[0].age.is_near(50.0, 2.0)
  expect found[5].age == 0.0
  for i in 1..found.size { expect found[i].age < found[i - 1].age }
}

test "deep burial resets a sample, which then dates its uplift, and shallow burial doesn't" {
  depth = each(2500, 6000)
  events = [rest(40 * myr), bury(depth, 30 * myr), erode(depth, 2 * myr), rest(20 * myr)]
  reading = readings(study_of(events, [0]))[0]
  if depth == 6000 {
    expect reading.reset_in is some(2) and reading.memory?.period is some(2)
    expect outcrop_age(20 * myr) < reading.age < outcrop_age(22 * myr)
  } else {
    expect reading.reset_in is none and reading.memory?.period is some(0)

    // Worked out separately: 84.86 if the rock warms at once, and 85.85 if it lags all that it can.
    expect 84.86 < reading.age < 85.85
  }
}

test "a sediment only records from when it's laid down" {
  found = readings(study_of([rest(30 * myr), bury(1000, 10 * myr)], [0, 250, 1000]))
  expect found.map(reading => reading.track_count) == [0, 7500, 120_000]
  expect found[1].memory?.period is some(1)
  expect found.all(reading => reading.reset_in is none)
}

test "a sample's path can be followed step by step" {
  var model = Model.new(study_of([bury(200, 2 * myr), erode(50, myr)], [50]))
  var path = List<(Int, F64?)>()
  loop {
    path.push((model.years_left(), model.position(0)?.depth))
    if not model.step() { break }
  }

  expect path == [(3 * myr, none), (2 * myr, some(0.0)), (myr, some(100.0)), (0, some(50.0))]
  today = model.position(0) else panic("it has been laid down")
  expect today.celsius.is_near(11.25, 0.05)
}

test "stepping past today changes nothing" {
  var model = Model.new(study_of([rest(3 * myr)], [0]))
  model.run()
  before = model.read(0, 1000)
  expect not model.step() and model.years_left() == 0 and model.read(0, 1000) == before
}

test "long steps don't miss the heat of a lava flow, which arrives after the lava has gone" {
  lava = Event { ..rest(100), boundary: Boundary { ..mild, surface_temperature: 1000.0 } }
  study = Study {
    ..study_of([rest(10 * myr), lava, rest(10 * myr)], [50, 100, 150, 300]),
    layers: [Layer { thickness: 2000, rock: sandstone }],
    resolution: Resolution { step: myr, cell: 10 },
  }

  // The same history, with every year of its first thousand as an event of its own.
  yearly = [rest(10 * myr)]
    + List.filled(100, Event { ..lava, duration: 1 })
    + List.filled(900, rest(1))
    + [rest(10 * myr - 900)]
  expected = readings(Study { ..study, events: yearly })
  found = readings(study)
  for i, reading in found { expect reading.age.is_near(expected[i].age, 0.1) }

  // The two shallow samples are still hot enough to lose their tracks when the last period begins.
  expect found.map(reading => reading.reset_in) == [some(2), some(2), none, none]
}
