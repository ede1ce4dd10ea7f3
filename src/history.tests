import ./fixtures { bury, erode, myr, rest, rest_at }

test "a history that can't happen is refused, and the event is named" {
  expect lay_out([], 1000) fails :no_events
  expect lay_out([rest(5_000_000_000)], 1000) succeeds
  expect lay_out([rest(5_000_000_000), rest(1)], 1000) fails :too_long(1)
  expect lay_out([bury(5, 1), erode(5, 1)], 1000) succeeds
  expect lay_out([bury(5, 1), erode(6, 1), bury(9, 1)], 1000) fails :erodes_whole_column(1)
  expect lay_out([bury(1, 1)], (1 << 56) - 1000) succeeds
  expect lay_out([bury(1, 1)], (1 << 56) - 999) fails :too_thick
}

test "the surface moves steadily, even in the largest event" {
  periods = lay_out([bury(1_000_000, 5_000_000_000)], 1000)
  expect periods[0].surface_at(1_000_000_000) == 200_001_000
  expect periods[0].surface_at(5_000_000_000) == 1_000_001_000
  expect time_of_deposit(periods, 1_000_001_000) == 5_000_000_000
}

fn first_step(event: Event) -> Int {
  periods = lay_out([event], 9_000_000) catch _ { panic("the test's event is valid") }
  periods[0].end_of_step(0, myr, Resolution { step: myr, cell: 100 })
}

test first_step {
  rest(10 * myr)        => 1_000_000
  rest(7)               => 7
  bury(100, 10 * myr)   => 1_000_000
  erode(5000, 10 * myr) => 200_000
  bury(5000, 2)         => 1
}

test "steps are even, short after a jump in temperature, and grow by a quarter at most" {
  periods = lay_out([rest(1001), rest_at(210.0, 1000)], 1000)
  resolution = Resolution { step: 1000, cell: 100 }
  expect periods[0].end_of_step(0, 1000, resolution) == 501
  expect periods[0].end_of_step(1, 8, resolution) == 11
  expect periods[1].end_of_step(1001, 1000, resolution) == 1002
  expect periods[1].end_of_step(1051, 1000, resolution) == 1101
}

test "an event gets a step for each 10 degrees that its surface jumps by, up or down" {
  motion: Motion = each(:rest, :erode(1))
  surfaces = [10.0, 45.0, 45.0, -10.0, -9.0]
  events = surfaces.map(celsius => Event { ..rest_at(celsius, 12_000), motion })

  (period, longest) = each((0, 12_000), (1, 3000), (2, 12_000), (3, 2000), (4, 12_000))
  periods = lay_out(events, 1_000_000)

  // The largest jump is a shock, whose first step is a year.
  start = periods[period].start + Int(period == 3)
  end = periods[period].end_of_step(start, myr, Resolution { step: myr, cell: 100 })
  expect end - start == longest
}

test "an event gets a step for each 0.01 W/m^2 that its heat flow jumps by, up to 100" {
  boundaries = [(10.0, 0.06), (10.0, 0.095), (10.0, 0.04), (45.0, 0.045), (40.0, 1000.0)]
  events = boundaries.map(((surface_temperature, heat_flow)) => {
    Event { ..rest(12_000), boundary: Boundary { surface_temperature, heat_flow } }
  })

  (period, longest) = each((0, 12_000), (1, 3000), (2, 2000), (3, 3000), (4, 120))
  periods = lay_out(events, 1_000_000)
  start = periods[period].start
  end = periods[period].end_of_step(start, myr, Resolution { step: myr, cell: 100 })
  expect end - start == longest
}

fn shocks_among(surfaces: [F64]) -> List<Bool> {
  lay_out(surfaces.map(celsius => rest_at(celsius, 1)), 1000)
    .map(period => period.shock is not none)
}

test "a surface that's 40 degrees from any since the last shock is another, up or down" {
  expect shocks_among([1100.0, 1100.0, 10.0, 50.0]) == [false, false, true, true]
  expect shocks_among([10.0, -5.0, 34.9, -5.0]) == [false, false, false, false]
  expect shocks_among([10.0, 30.0, 50.0, 70.0, 30.0]) == [false, false, true, false, true]
}

// A column of 1000 m gains 400, loses 300 and gains 200, in a thousand years each.
fn deposit_at(meters: Int) -> Int {
  events = [bury(400, 1000), erode(300, 1000), bury(200, 1000)]
  periods = lay_out(events, 1_000_000) catch _ { panic("the test's events are valid") }
  time_of_deposit(periods, meters * 1000)
}

test deposit_at {
  0    => 0
  1000 => 0
  1001 => 3
  1100 => 250
  1101 => 2005
  1300 => 3000
}

test "rock is in the column from its deposit on, and not the year before" (
  moves: List<(i8, u8)>,
  depth: u8,
) {
  var events: List<Event> = [rest(1)], surface = 300
  for (change, years) in moves {
    (meters, duration) = (Int(change), 1 + Int(years))
    if meters > 0 {
      events.push(bury(meters, duration))
      surface += meters
    }

    if 0 < -meters < surface {
      events.push(erode(-meters, duration))
      surface += meters
    }
  }

  periods = lay_out(events, 300_000)
  height = max(0, surface - depth) * 1000
  deposit = time_of_deposit(periods, height)
  for period in periods {
    for time in period.start..=period.end {
      if time >= deposit - 1 {
        expect (period.surface_at(time) >= height) == (time >= deposit)
      }
    }
  }
}
