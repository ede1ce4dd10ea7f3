// Watches the rules from outside, through the calls that C makes, at each step of generated
// studies.

import random
import ../fission { Model }
import ../src/column { Layer }
import ../src/fixtures { apatite, bury, fluorapatite, mild, myr, sandstone }
import ../src/histogram { Bins }
import ../src/history { Event, Motion, Resolution }
import ../src/mineral { Kinetics, Mineral }
import ../src/reading { Reading }
import ../src/source { Source, Stage }
import ../src/study { Grain, Sample, Study }
import ../src/units { Span }
import ./helpers { finished, study_of }
import ./studies { simmering_study, some_bins, varied_study, with_sources }

type Few<T> = List<T> where 1 <= it.size <= 4
type Kilometers = Int where 1 <= it <= 5
type Change = rest | bury(Kilometers) | erode(Kilometers)
type Myr = Int where 1 <= it <= 12

fn event_of(change: Change, duration: Myr) -> Event {
  motion: Motion = match change {
    :rest => :rest
    :bury(km) => :bury(Layer { thickness: km * 1000, rock: sandstone })
    :erode(km) => :erode(km * 1000)
  }

  Event { duration: duration * myr, motion, boundary: mild }
}

// Returns how many of a period's tracks are in a bin or a longer one.
fn at_least(reading: Reading, period: Size, bin: Size) -> Int {
  row = reading.histogram.counts[period]
  row[min(bin, row.size)..].sum()
}

fn expect_consistent(reading: Reading, event_count: Size) {
  totals = reading.histogram.counts.map(row => row.sum())
  inherited = totals[event_count..].sum()
  expect totals.sum() == reading.track_count and reading.inherited_counts.sum() == inherited
  if inherited == 0 {
    expect reading.memory?.period == totals.find_where(total => total > 0)
  } else {
    expect reading.memory is some(memory)
      and memory.period >= event_count
      and totals[memory.period] > 0
  }

  if reading.reset is some(reset) {
    expect totals[..reset.period].sum() == 0 and inherited == 0
    expect (reading.memory?.years else 0) <= reset.years
  }

  var shares = 0.0
  for share in reading.measured_shares { shares += share }
  expect shares.is_near(if reading.track_count > 0 { 1.0 } else { 0.0 }, 1e-9)
  expect reading.age.is_finite() and reading.age >= 0.0
}

test "once a period is over, its tracks only get shorter and fewer" (
  changes: Few<(Change, Myr)>,
  depth: Kilometers,
  rate: u8,
  span: Myr,
) {
  events = changes.map(((change, duration)) => event_of(change, duration))
  grains = [Grain { mineral: 0, rate: 1 + Int(rate) }, Grain { mineral: 1, rate: 3 }]
  var model = Model.new(Study {
    ..study_of(events, step: 2 * myr, cell: 1000),
    minerals: [apatite, Mineral { ..apatite, curve: fluorapatite }],
    samples: [Sample { depth: (depth - 1) * 1000, grains }],
    reset_span: span * myr,
  })

  loop {
    before = model.read(0, 250)
    over = events_finished(events, model.years_left())
    if not model.step() { break }

    after = model.read(0, 250)
    expect_consistent(after, events.size)
    for period in 0..over {
      for bin in 0..after.histogram.bins {
        expect at_least(after, period, bin) <= at_least(before, period, bin)
      }
    }
  }
}

fn events_finished(events: [Event], years_left: Int) -> Size {
  var over = events.size
  while events[over..].sum(event => event.duration) < years_left { over -= 1 }
  over
}

// Most generated minerals are refused, so the rest of each study is also tried with apatite.
test "any values in range give a refusal or a consistent reading" (
  layers: Few<Layer>,
  events: Few<Event>,
  drawn: Mineral,
  grain: Grain,
  depth: u8,
  reset_span: Span,
) {
  mineral = each(drawn, apatite)
  var model = Model.new(Study {
    layers,
    events,
    minerals: [mineral],
    samples: [Sample { depth, grains: [Grain { ..grain, mineral: 0, source: none }] }],
    resolution: Resolution { step: 500 * myr, cell: 200_000 },
    reset_span,
  }) catch problem {
    if problem == :keeps_no_track(0) and not Kinetics.new(mineral).keeps_a_cold_track() { return }
    expect problem is :too_long(_) | :erodes_whole_column(_) | :below_column(_)
    return
  }

  model.run()
  expect_consistent(model.read(0, 5000), events.size)
  today = model.position(0) else panic("every sample exists today")
  expect today.depth == F64(depth) and today.celsius.is_finite()
}

type Two<T> = List<T> where it.size <= 2

test "any source in range gives a refusal or a consistent reading" (
  stages: Two<Stage>,
  change: Change,
  drawn: Mineral,
  grain: Grain,
  reset_span: Span,
) {
  mineral = each(drawn, apatite)
  var model = Model.new(Study {
    ..study_of([event_of(change, 1)], step: 500 * myr, cell: 1000),
    minerals: [mineral],
    samples: [Sample { depth: 0, grains: [Grain { ..grain, mineral: 0, source: 0 }] }],
    reset_span,
    sources: [Source { stages }],
  }) catch problem {
    if problem == :keeps_no_track(0) and not Kinetics.new(mineral).keeps_a_cold_track() { return }
    expect problem == if stages.is_empty() { :no_stages(0) } else { :source_too_long(0) }
    expect stages.is_empty() or stages.sum(stage => stage.duration) > 4999 * myr
    return
  }

  model.run()
  expect_consistent(model.read(0, 5000), 1)
}

fn study_with_sources(seed: u64) -> Study {
  with_sources(each(varied_study(seed), simmering_study(seed)), seed)
}

test "once a sample is laid down, its inherited tracks only get shorter and fewer" (seed: u64) {
  study = study_with_sources(seed)
  var model = Model.new(study)
  loop {
    earlier = List.filled_by(study.samples.size, sample => model.read(sample, 1000))
    if not model.step() { break }

    for sample, before in earlier {
      after = model.read(sample, 1000)
      expect_consistent(after, study.events.size)
      if before.years_since_deposit is none { continue }
      for period in study.events.size..after.histogram.counts.size {
        for bin in 0..after.histogram.bins {
          expect at_least(after, period, bin) <= at_least(before, period, bin)
        }
      }
    }
  }
}

// The first sample is the last rock to be laid down, so no step has touched it.
test "a grain is laid down with the same tracks in any bed, in its own source's rows" (seed: u64) {
  study = with_sources(varied_study(seed), seed)
  grain = study.samples[0].grains[0]
  samples = [0, 100].map(depth => Sample { depth, grains: [grain] })
  var model = Model.new(Study { ..study, events: [bury(100, myr)], samples })
  basement = model.read(1, 100)
  model.run()
  expect model.read(0, 100) == basement

  owners = [none]
    + List
      .filled_by(study.sources.size, source => {
        List.filled(study.sources[source].stages.size, some(source))
      })
      .join([])

  for period, row in basement.histogram.counts {
    expect row.sum() == 0 or (period > 0 and owners[period] == grain.source)
  }
}

test "sources change no step or position, and nothing in a sample that names none" (seed: u64) {
  plain = varied_study(seed)
  study = with_sources(plain, seed)
  var before = Model.new(plain)
  var after = Model.new(Study { ..study, samples: study.samples[..2] + plain.samples[2..] })
  while before.step() {
    expect after.step() and after.years_left() == before.years_left()
    for sample in 0..3 { expect after.position(sample) == before.position(sample) }
  }

  var found = after.read(2, 1000)
  found.histogram.counts.truncate(plain.events.size)
  expect found == before.read(2, 1000)
}

// Checks that a reading has the shape of its bins, and is otherwise the same as by a width.
fn expect_only_rebinned(model: Model, study: Study, sample: Size, bins: Bins) {
  found = model.read_on(sample, bins) catch _ { panic("the study has this sample") }
  histogram = found.histogram
  periods = study.events.size + study.sources.sum(source => source.stages.size)
  expect (histogram.start, histogram.bin_width) == (bins.start, bins.width)
  expect histogram.bins == bins.count and found.measured_shares.size == bins.count
  expect histogram.counts.size == periods and histogram.counts.all(row => row.size == bins.count)
  expect_consistent(found, study.events.size)

  plain = model.read(sample, 1000) catch _ { panic("the study has this sample") }
  expect histogram.counts.map(row => row.sum()) == plain.histogram.counts.map(row => row.sum())
  expect Reading { ..found, histogram: plain.histogram, measured_shares: plain.measured_shares }
    == plain
}

test "given bins set a histogram's shape at every step, and change nothing else" (seed: u64) {
  study = study_with_sources(seed)
  var model = Model.new(study), rng = random.new(seed)
  bins = some_bins(edit rng)
  loop {
    for sample in 0..study.samples.size { expect_only_rebinned(model, study, sample, bins) }
    if not model.step() { break }
  }
}

test "any bins in range keep all of a sample's tracks" (seed: u64, bins: Bins) {
  study = with_sources(varied_study(seed), seed)
  expect_only_rebinned(finished(study), study, 0, bins)
}
