// Watches the rules from outside, through the calls that C makes, at each step of generated
// studies.

import ../fission { Grain, Model, Sample, Study }
import ../src/column { Layer }
import ../src/crystal { Mineral }
import ../src/fixtures { apatite, fluorapatite, mild, myr, sandstone }
import ../src/history { Event, Motion, Resolution }
import ../src/reading { Reading }
import ../src/units { Span }

type Few<T> = List<T> where 1 <= it.size <= 4
type Kilometers = Int where 1 <= it <= 5
type Change = rest | bury(Kilometers) | erode(Kilometers)
type Myr = Int where 1 <= it <= 12

fn event_of(change: Change, duration: Myr) -> Event {
  motion: Motion = match change {
    :rest => :rest
    :bury(km) => :bury(Layer { thickness: km * 1000, rock: sandstone })
    :erode(km) => :erode(km * 1000)
  }

  Event { duration: duration * myr, motion, boundary: mild }
}

// Returns how many of a period's tracks are in a bin or a longer one.
fn at_least(reading: Reading, period: Size, bin: Size) -> Int {
  row = reading.histogram.counts[period]
  row[min(bin, row.size)..].sum()
}

fn expect_consistent(reading: Reading) {
  totals = reading.histogram.counts.map(row => row.sum())
  oldest = totals.find_where(total => total > 0)
  expect totals.sum() == reading.track_count
  expect reading.memory?.period == oldest
  if reading.reset is some(reset) {
    expect totals[..reset.period].sum() == 0
    expect (reading.memory?.years else 0) <= reset.years
  }

  var shares = 0.0
  for share in reading.measured_shares { shares += share }
  expect shares.is_near(if reading.track_count > 0 { 1.0 } else { 0.0 }, 1e-9)
  expect reading.age.is_finite() and reading.age >= 0.0
}

test "once a period is over, its tracks only get shorter and fewer" (
  changes: Few<(Change, Myr)>,
  depth: Kilometers,
  rate: u8,
  span: Myr,
) {
  events = changes.map(((change, duration)) => event_of(change, duration))
  grains = [Grain { mineral: 0, rate: 1 + Int(rate) }, Grain { mineral: 1, rate: 3 }]
  var model = Model.new(Study {
    layers: [Layer { thickness: 30_000, rock: sandstone }],
    events,
    minerals: [apatite, Mineral { ..apatite, curve: fluorapatite }],
    samples: [Sample { depth: (depth - 1) * 1000, grains }],
    resolution: Resolution { step: 2 * myr, cell: 1000 },
    reset_span: span * myr,
  })

  loop {
    before = model.read(0, 250)
    finished = events_finished(events, model.years_left())
    if not model.step() { break }

    after = model.read(0, 250)
    expect_consistent(after)
    for period in 0..finished {
      for bin in 0..after.histogram.bins {
        expect at_least(after, period, bin) <= at_least(before, period, bin)
      }
    }
  }
}

fn events_finished(events: [Event], years_left: Int) -> Size {
  var finished = events.size
  while events[finished..].sum(event => event.duration) < years_left { finished -= 1 }
  finished
}

test "any values in range give a refusal or a consistent reading" (
  layers: Few<Layer>,
  events: Few<Event>,
  mineral: Mineral,
  grain: Grain,
  depth: u8,
  reset_span: Span,
) {
  var model = Model.new(Study {
    layers,
    events,
    minerals: [mineral],
    samples: [Sample { depth, grains: [Grain { ..grain, mineral: 0, source: none }] }],
    resolution: Resolution { step: 500 * myr, cell: 200_000 },
    reset_span,
  }) catch problem {
    expect problem is :too_long(_) | :erodes_whole_column(_) | :below_column(_)
    return
  }

  model.run()
  expect_consistent(model.read(0, 5000))
  today = model.position(0) else panic("every sample exists today")
  expect today.depth == F64(depth) and today.celsius.is_finite()
}
