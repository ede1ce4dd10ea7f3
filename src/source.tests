import ./fixtures { apatite, myr, ramp, steady }

fn grain_from(stages: List<Stage>, step: Span, rate: Int = 1_000_000) -> Crystal {
  (origins, _) = lay_out_sources([Source { stages }], 1, 1)
  origins[0].grow(Frozen.of(Kinetics.new(apatite)), rate, step)
}

// At one track a year, each generation's count is its step's length.
fn steps_of(stage: Stage, step: Span) -> List<Int> {
  grain_from([stage], step).generations.map(generation => generation.count)
}

test "a stage's steps are even, and keep within the study's step and within 2 degrees" {
  expect steps_of(steady(10.0, 1_400_000), 500_000) == [466_667, 466_667, 466_666]
  expect steps_of(ramp(10.0, 12.0, 100), 1000) == [100]
  expect steps_of(ramp(16.0, 10.0, 99), 1000) == [33, 33, 33]
  expect steps_of(ramp(16.0, 10.0, 99), 32) == [25, 25, 25, 24]

  // With three steps, one of 34 years would change by 2.04 degrees.
  expect steps_of(ramp(10.0, 16.0, 100), 1000) == [25, 25, 25, 25]
}

test "no step is under a year, however fast the temperature changes" {
  expect steps_of(ramp(-273.0, 2000.0, 3), myr) == [1, 1, 1]
}

type Few = Int where 1 <= it <= 400
type Celsius = Int where -273 <= it <= 300

test "a stage has as few steps as it can" (years: Few, step: Few, from: Celsius, to: Celsius) {
  steps = steps_of(ramp(F64(from), F64(to), years), step)
  expect steps.sum() == years and steps.all(each => steps[0] - 1 <= each <= steps[0])

  // The longest step decides whether some number of them will do.
  fewest = List.filled_by(years, i => i + 1).first_where(count => {
    longest = years.ceil_div(count)
    longest == 1 or (longest <= step and longest * (to - from).abs() <= 2 * years)
  })

  expect fewest == steps.size
}

test "tracks spend a step at the temperature of its middle" {
  sloping = grain_from([ramp(90.0, 94.0, 2 * myr)], myr)
  level = grain_from([steady(91.0, myr), steady(93.0, myr)], myr)
  expect sloping.generations.map(each => each.fade) == level.generations.map(each => each.fade)
}

test "a grain goes through each stage in turn, and ends as its rock is laid down" {
  crystal = grain_from([steady(10.0, 2 * myr), steady(50.0, myr)], myr, rate: 2)
  expect crystal.age == 0
  expect crystal.generations.map(each => (Int(each.period), Int(each.formed_at), Int(each.count)))
    == [(1, -3 * myr, 2), (1, -2 * myr, 2), (2, -myr, 2)]
}

test "the stages' periods follow the events', source by source" {
  sources = [2, 1, 3].map(count => Source { stages: List.filled(count, steady(10.0, myr)) })
  (origins, period_count) = lay_out_sources(sources, 4, myr)
  expect origins.map(origin => origin.first_period) == [4, 6, 7] and period_count == 10
}
