// Checks when samples are called reset, through the calls that C makes.

import random
import ../fission { Model }
import ../src/fading { Curve }
import ../src/fixtures { apatite, bury, durango, erode, lava, myr, rest, rest_at }
import ../src/history { Event }
import ../src/mineral { Mineral }
import ../src/reading { Reading }
import ../src/reset { Reset }
import ../src/study { Grain, Sample, Study }
import ../src/units { Span }
import ./helpers { readings, study_of }

// Divides an event that moves no rock.
fn in_parts(event: Event, parts: Int) -> List<Event> {
  List.filled(parts, Event { ..event, duration: event.duration / parts })
}

// An outcrop that spent 30 million years at about 122 degrees.
fn deep_burial(parts: Int) -> Study {
  study_of(
    [rest(100 * myr), bury(4600, 10 * myr)]
      + in_parts(rest(30 * myr), parts)
      + [erode(4600, 5 * myr), rest(20 * myr)]
  )
}

test "a long hot spell resets a sample, however many events it's written as" {
  parts = each(1, 6, 30)
  reading = readings(deep_burial(parts))[0]
  reset = reading.reset else panic("it wasn't reset")
  expect 2 <= reset.period < 2 + parts and 25_500_000 <= reset.years <= 26_500_000
  expect reading.age.is_near(25.5, 0.1)
}

test "a hardy grain that keeps its tracks through the hot spell stops the reset" {
  grains = [Grain { mineral: 0, rate: 3000 }, Grain { mineral: 1, rate: 3000 }]
  reading = readings(Study {
    ..deep_burial(1),
    minerals: [apatite, Mineral { ..apatite, curve: Curve { ..durango, c1: 0.00012 } }],
    samples: [Sample { depth: 0, grains }],
  })[0]

  expect reading.memory?.period is some(0) and reading.reset is none
}

test "slow erasure is a reset only with a long span, which changes nothing else" {
  parts = each(1, 30)
  study = study_of([rest(50 * myr)] + in_parts(rest_at(108.0, 30 * myr), parts) + [rest(20 * myr)])
  short = readings(study)[0]
  long = readings(Study { ..study, reset_span: 20 * myr })[0]
  reset = long.reset else panic("it wasn't reset")
  expect 1 <= reset.period <= parts and 34_500_000 <= reset.years <= 35_500_000
  expect short == Reading { ..long, reset: none }
}

test "a reading gives the latest reset so far" {
  hot = rest_at(150.0, 10 * myr)
  var model = Model.new(study_of([rest(50 * myr), hot, rest(20 * myr), hot, rest(10 * myr)]))
  while model.years_left() > 20 * myr { _ = model.step() }
  expect model.years_left() == 20 * myr
  expect model.read(0, 1000).reset == Reset { period: 1, years: 20 * myr }

  model.run()
  expect model.read(0, 1000).reset == Reset { period: 3, years: 10 * myr }
}

test "a rock that has always been hot is reset, once it has formed a track" {
  expect readings(study_of([rest_at(200.0, 20 * myr)]))[0].reset == Reset { period: 0, years: 0 }
  expect readings(study_of([rest_at(200.0, 100_000)], rate: 1))[0].reset is none
}

test "a lava flow resets a sample at the same time, whatever its grain's rate" {
  events = [rest(50 * myr), lava(100, 1), rest(1000), rest(19_000), rest(80_000), rest(9_900_000)]
  resets =
    [10, 1000, 100_000].map(rate => { readings(study_of(events, [110], rate, cell: 5))[0].reset })

  expect resets.all(reset => reset == resets[0])
  expect resets[0] is some(reset) and reset.period == 2 and 9_999_000 <= reset.years <= 10 * myr
}

// Some millions of years in which a sample sinks by `speed` meters in each.
data Leg { myrs: Int, speed: Int }

// Returns a path that starts 4000 m down, and stays around the depths where apatite loses its
// tracks. It's drawn from a seed, since Stet's own generated values would seldom stay there.
fn varied_legs(seed: u64) -> List<Leg> {
  var rng = random.new(seed), legs = List<Leg>(), depth = 4000
  for _ in 0..1 + rng.below(5) {
    myrs = 2 + rng.below(24)
    speed = if rng.below(3) == 0 { 0 } else { (3500 + rng.below(2000) - depth) / myrs }
    legs.push(Leg { myrs, speed })
    depth += myrs * speed
  }

  legs
}

// The cells are thick enough that every step is 500,000 years, however the legs are divided.
fn study_along(legs: [Leg], rate: Int = 3000) -> Study {
  events = legs.map(leg => match leg.speed.sign() {
    1 => bury(leg.speed * leg.myrs, leg.myrs * myr)
    0 => rest(leg.myrs * myr)
    else => erode(-leg.speed * leg.myrs, leg.myrs * myr)
  })

  study_of(events, [4000 + legs.sum(leg => leg.speed * leg.myrs)], rate, cell: 500)
}

test "dividing events leaves a reset where it was, if it leaves the steps" (seed: u64) {
  legs = varied_legs(seed)
  parts = legs.flat_map(leg => List.filled(leg.myrs, Leg { ..leg, myrs: 1 }))
  owners = List.filled_by(legs.size, index => List.filled(legs[index].myrs, index)).join([])
  divided = readings(study_along(parts))[0].reset
  expect divided.map(reset => Reset { ..reset, period: owners[reset.period] })
    == readings(study_along(legs))[0].reset
}

// Even the lowest rate forms a track in the first step.
test "a reset is the same at any rate" (seed: u64, more: u16) {
  legs = varied_legs(seed)
  rate = each(1, 1 + Int(more))
  expect readings(study_along(legs, rate))[0].reset == readings(study_along(legs))[0].reset
}

test "the span changes nothing else in a reading" (seed: u64, reset_span: Span) {
  study = study_along(varied_legs(seed))
  reading = readings(study)[0]
  expect Reading { ..readings(Study { ..study, reset_span })[0], reset: reading.reset } == reading
}
