// Checks samples in and near lava and pulses of heat, through the calls that C makes. Ages that
// are given as numbers come from the exact solution for a half-space.

import random { Rng }
import ../fission { Model }
import ../src/column { Boundary, Layer, Rock }
import ../src/fixtures { bury, erode, lava, myr, rest, rest_at, sandstone }
import ../src/history { Event }
import ../src/reading { Reading }
import ../src/study { Study }
import ./helpers { cool, expect_age, expect_age_between, fed_by, readings, study_of }

// Expects a reset 10 million years ago.
fn expect_reset(reading: Reading, age: F64) {
  expect_age(reading.age, age)
  expect reading.reset is some(reset) and (reset.years - 10 * myr).abs() <= 10_000
}

fn expect_no_reset(reading: Reading, youngest: F64, oldest: F64) {
  expect_age_between(reading.age, youngest, oldest)
  expect reading.reset is none
}

test "a thin flow doesn't reset rock that it barely warms" {
  set_time_limit(120s)
  events = [rest(50 * myr), erode(60, myr), lava(5, 1), rest(10 * myr)]
  found = readings(study_of(events, [8, 30, 60], cell: each(100, 50, 25, 1)))
  expect_reset(found[0], 10.44)
  for reading in found[1..] {
    expect_no_reset(reading, 62.8, 62.8)
    expect reading.memory?.period is some(0)
  }
}

test "a thin flow resets the rock that it bakes" {
  found = readings(study_of([rest(100 * myr), lava(5, 1), rest(10 * myr)], [8, 30]))
  expect_reset(found[0], 10.44)
  expect_no_reset(found[1], 112.9, 112.9)
}

test "a thick flow resets rock only as far down as it bakes it" {
  set_time_limit(120s)
  events = [rest(100 * myr), lava(50, 100), rest(10 * myr)]
  found = readings(study_of(events, [170, 180, 190, 200], cell: each(100, 10, 1)))
  expect_reset(found[0], 10.38)
  expect_no_reset(found[1], 63.8, 68.4)
  expect_no_reset(found[2], 80.4, 82.8)
  expect_no_reset(found[3], 89.5, 91.1)
}

test "ages are right at the edge of the rock that a pulse of heat resets" {
  events = [rest(100 * myr), rest_at(1100.0, 2000), rest(10 * myr)]
  found = readings(study_of(events, [600, 625, 640, 660, 700], cell: each(100, 10)))
  expect_reset(found[0], 10.2)
  expect_reset(found[1], 10.2)
  expect_no_reset(found[2], 42.7, 62.5)
  expect_no_reset(found[3], 68.2, 71.5)
  expect_no_reset(found[4], 80.6, 82.5)
}

test "long steps don't miss the heat of a lava flow, which arrives after the lava has gone" {
  events = [rest(10 * myr), rest_at(1000.0, 100), rest(10 * myr)]
  study = study_of(events, [50, 100, 150, 300], crust: 2000, step: myr, cell: 10)

  // The same history, with every year of its first thousand as an event of its own.
  yearly = [rest(10 * myr)]
    + List.filled(100, rest_at(1000.0, 1))
    + List.filled(900, rest(1))
    + [rest(10 * myr - 900)]
  expected = readings(Study { ..study, events: yearly })
  found = readings(study)
  for i, reading in found { expect reading.age.is_near(expected[i].age, 0.1) }

  // The two shallow samples are still hot enough to lose their tracks when the last period begins.
  expect found.map(reading => reading.reset?.period) == [some(2), some(2), none, none]
}

test "lava that's laid down in a year or two bakes the ground under it" {
  events = [rest(50 * myr), lava(100, each(1, 2)), rest(10 * myr)]
  found = readings(study_of(events, [110, 130, 300], crust: 2000, step: myr, cell: 5))

  // The first two get hotter than 300 degrees, and the last stays under 100.
  expect found.map(reading => reading.reset?.period) == [some(2), some(2), none]
}

// If the last meter is lava, it's a shock that comes while the pulse's thin cells are still needed.
test "the heat of a pulse that's buried at once is still followed through a later shock" {
  history = [
    rest(100 * myr),
    rest_at(1100.0, 100),
    bury(2000, 1),
    lava(1, 1, each(1100.0, 10.0)),
    rest(10 * myr),
  ]

  events = history.map(event => {
    Event { ..event, boundary: Boundary { ..event.boundary, heat_flow: 0.0 } }
  })

  found = readings(study_of(events, [2131, 2151]))
  expect_reset(found[0], 10.42)
  expect_no_reset(found[1], 80.2, 82.7)
}

// Has each grain spend 100 million years in a cool source first, where it forms 300,000 tracks.
fn inheriting(study: Study) -> Study { fed_by(study, [cool(100 * myr)]) }

fn under_two_meters(celsius: F64, cell: Int) -> List<Reading> {
  events = [rest(myr), bury(100, myr), lava(2, 1, celsius), rest(10 * myr)]
  readings(inheriting(study_of(events, [0, 1, 2], cell: cell)))
}

test "a grain in a thin flow loses its inherited tracks, even at the top" {
  set_time_limit(120s)
  for reading in under_two_meters(1100.0, each(100, 1)) {
    expect reading.inherited_counts == [0]
    expect_reset(reading, 10.44)
  }
}

test "a grain in a thin cold bed keeps its inherited tracks" {
  for reading in under_two_meters(10.0, each(100, 1)) {
    expect reading.inherited_counts == [300_000]
    expect_no_reset(reading, 113.06, 113.06)
  }
}

test "a flow that ends today has reset the ground under it, and resets its own rock a year later" {
  events = [rest(myr), lava(2, 1)]
  found = readings(inheriting(study_of(events, [1, 2])))
  expect found[0].inherited_counts == [300_000] and found[0].reset is none
  expect found[1].track_count == 0 and found[1].reset is not none

  for reading in readings(inheriting(study_of(events + [rest(1)], [1, 2]))) {
    expect reading.track_count == 0 and reading.reset is not none
  }
}

const basalt = Rock { conductivity: 1.7, heat_capacity: 2.9e6, heat_production: 3e-7 }

// Returns a cold event of some years, which moves the surface by up to 60 m.
fn interval(edit rng: Rng, years: Int) -> Event {
  meters = 1 + rng.below(60)
  [rest(years), bury(meters, years), erode(meters, years)][rng.below(3)]
}

// Returns a history with one or two flows, whose contacts fall anywhere among the cells.
fn volcanic_events(seed: u64, celsius: F64) -> List<Event> {
  var rng = random.new(seed), events: List<Event> = [rest(20 * myr), interval(edit rng, myr)]
  for _ in 0..1 + rng.below(2) {
    thickness = 1 + rng.below(1 << rng.below(8))
    rock = if rng.below(2) == 0 { sandstone } else { basalt }
    flow = lava(thickness, 1 + rng.below(1 << rng.below(8)), celsius)
    events.push(Event { ..flow, motion: :bury(Layer { thickness, rock }) })
    events.push(interval(edit rng, 100 + rng.below(1 << rng.below(20))))
  }

  events + [rest(10 * myr)]
}

// Reads samples from the surface down to 400 m, which are closer together near the top.
fn down_the_pile(events: [Event], cell: Int) -> List<Reading> {
  depths = List.filled_by(40, i => i + i * i / 4)
  readings(study_of(events, depths, crust: 800, step: 2 * myr, cell: cell))
}

test "where the cells fall matters less than 1% of the lava's heat" (seed: u64) {
  set_time_limit(120s)
  hotter = down_the_pile(volcanic_events(seed, 1111.0), 1)
  cooler = down_the_pile(volcanic_events(seed, 1089.0), 1)
  var rng = random.new(~seed)
  for i, reading in down_the_pile(volcanic_events(seed, 1100.0), 1 + rng.below(100)) {
    expect_age_between(reading.age, hotter[i].age, cooler[i].age)
    if cooler[i].reset is not none { expect reading.reset is not none }
    if hotter[i].reset is none { expect reading.reset is none }
  }
}

test "a grain anywhere in any flow has lost its inherited tracks a step after it's laid down" (
  seed: u64,
) {
  var rng = random.new(seed)
  thickness = 1 + rng.below(1 << rng.below(10))
  flow = lava(thickness, 1 + rng.below(1 << rng.below(20)))
  cover = rng.below(2) * (1 + rng.below(50))
  years = 1 + rng.below(1 << rng.below(20))
  events = [rest(myr), flow, if cover > 0 { bury(cover, years) } else { rest(years) }]
  depths = [0, thickness - 1, rng.below(thickness)].map(depth => cover + depth)
  cell = 1 + rng.below(100)
  study = study_of(events, depths, crust: 800, step: 10 * myr, cell: cell)
  var model = Model.new(inheriting(study))
  while model.step() {
    for sample in 0..depths.size {
      reading = model.read(sample, 1000)
      age = reading.years_since_deposit else continue
      expect reading.inherited_counts == [if age == 0 { 300_000 } else { 0 }]
      expect (reading.reset is none) == (age == 0)
    }
  }
}

test "the top of a hot bed stays as hot as it arrived for a year, however long the bed took" {
  events = [rest(myr), lava(1, each(1, 1000, myr), 200.0), rest(1000)]
  study = fed_by(study_of(events, rate: 1), [cool(myr)])

  // By the published formula, a year at 200 degrees leaves 768 thousandths of its one track.
  expect readings(study)[0].lengths?.mean == 16.0 * 768.0
}
