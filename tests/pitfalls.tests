// Shows the answers that README.md warns of, each beside the one that a user would expect.

import ../fission { Model }
import ../src/column { Boundary, Layer, Rock }
import ../src/fixtures { bury, erode, lava, mild, myr, ramp, rest, rest_at, sandstone, steady }
import ../src/history { Event }
import ../src/source { Source }
import ../src/study { Grain, Sample, Study }
import ./helpers { expect_age, fed_by, readings, study_of }

test "a history that opens with lava starts with the whole crust hot, unless it rests first" {
  events = [lava(30, 1), rest(10 * myr)]
  hot = readings(study_of(events, [2000]))[0]
  expect hot.reset is not none and hot.age < 1.0

  rested = readings(study_of([rest(1)] + events, [2000]))[0]
  expect rested.reset is none
  expect_age(rested.age, 9.30)
}

test "a thin column gives another age than the whole crust" {
  (crust, age) = each((30_000, 56.4), (1000, 43.8))
  events = [rest(50 * myr), bury(5000, myr), erode(5000, myr), rest(10 * myr)]
  expect_age(readings(study_of(events, [500], crust: crust))[0].age, age)
}

// A track lasts over 100,000 years at 140 degrees.
test "a span that's shorter than a step can give a false reset" {
  step = each(500_000, 50_000)
  study = Study { ..study_of([rest_at(140.0, myr)], step: step), reset_span: 10_000 }
  expect (readings(study)[0].reset is none) == (step == 50_000)
}

test "a stage of one year is held at its middle temperature" {
  (years, inherited, age) = each((1, 300_000, 81.7), (2, 0, 1.056))
  source = Source { stages: [steady(10.0, 100 * myr), ramp(400.0, 10.0, years)] }
  reading = readings(fed_by(study_of([rest(myr)]), [source]))[0]
  expect reading.inherited_counts == [inherited] and reading.reset is none
  expect_age(reading.age, age)
}

test "heat in milliwatts or microwatts is accepted, and gives absurd temperatures" {
  (heat_flow, heat_production) = each((60.0, 0.0), (0.06, 1.0))
  model = Model.new(Study {
    ..study_of([Event { ..rest(myr), boundary: Boundary { ..mild, heat_flow } }], [100]),
    layers: [Layer { thickness: 30_000, rock: Rock { ..sandstone, heat_production } }],
  })

  expect model.position(0) is some(position) and position.celsius > 2500.0
}

test "many grains of a low rate all round alike, and don't make up for few tracks" {
  events = [rest(400_000)]
  crowd = Sample { depth: 0, grains: List.filled(1000, Grain { mineral: 0, rate: 1 }) }
  many = readings(Study { ..study_of(events), samples: [crowd] })[0]
  expect many.track_count == 0 and many.memory is none and many.reset is none

  one = readings(study_of(events, rate: 1000))[0]
  expect one.track_count == 400
  expect_age(one.age, 0.424)
}

// Returns how many steps it takes to lay down a hundred beds alike.
fn steps_for(bed: List<Event>) -> Int {
  var model = Model.new(study_of(List.filled(100, bed).join([]), depths: [])), steps = 0
  while model.step() { steps += 1 }
  steps
}

test "sudden beds take many steps even when they're cold" {
  expect steps_for([rest(myr), bury(20, 1)]) == 5349
  expect steps_for([bury(20, myr)]) == 200
}
