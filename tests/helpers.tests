// The usual study, and how to run one and check its ages. A test gives only what it does
// differently.

import ../fission { Model }
import ../src/column { Layer }
import ../src/fixtures { apatite, myr, ramp, rest, sandstone, steady }
import ../src/history { Event, Resolution }
import ../src/mineral { Mineral }
import ../src/reading { Reading }
import ../src/source { Source }
import ../src/study { Grain, Sample, Study }

// A column of sandstone that's `crust` meters thick, with one grain of apatite in a sample at each
// depth.
pub fn study_of(
  events: [Event],
  depths: [Int] = [0],
  rate: Int = 3000,
  crust: Int = 30_000,
  step: Int = 500_000,
  cell: Int = 100,
) -> Study {
  Study {
    layers: [Layer { thickness: crust, rock: sandstone }],
    events,
    minerals: [apatite],
    samples: depths.map(depth => Sample { depth, grains: [Grain { mineral: 0, rate }] }),
    resolution: Resolution { step, cell },
    reset_span: 10 * myr,
  }
}

// Gives a study some sources, and has each sample repeat its grain for each entry of `named`.
pub fn fed_by(take study: Study, sources: [Source], named: [Size?] = [some(0)]) -> Study {
  study.sources = sources
  for edit sample in study.samples {
    sample.grains = named.map(source => Grain { ..sample.grains[0], source })
  }

  study
}

// A source that stays at 10 degrees, where apatite keeps all of its tracks.
pub fn cool(duration: Int) -> Source { Source { stages: [steady(10.0, duration)] } }

// A grain with no source, one from an old cool rock, and one from a rock that cooled lately.
pub fn mixed_sand(events: [Event], depth: Int) -> Study {
  stages = [steady(200.0, 50 * myr), ramp(200.0, 10.0, 40 * myr), steady(10.0, 10 * myr)]
  fed_by(study_of(events, [depth]), [cool(100 * myr), Source { stages }], [none, some(0), some(1)])
}

// It begins with a track of 11,688 nm in period 1. Today that one is 11,628, and period 0 has two,
// of 8811 and 14,580.
pub fn three_tracks() -> Study {
  Study {
    ..fed_by(study_of([rest(1_400_000)], rate: 1), [cool(1_400_000)]),
    minerals: [Mineral { ..apatite, fresh_lengths: [17_000, 9000, 15_000, 12_000] }],
  }
}

// Runs a study to today.
pub fn finished(study: Study) -> Model {
  var model = Model.new(study)
  model.run()
  model
}

// Reads each sample of the finished study, on bins of a micrometer.
pub fn readings(study: Study) -> List<Reading> {
  model = finished(study)
  List.filled_by(study.samples.size, sample => model.read(sample, 1000))
}

// Expects an age to be within 0.5% of a range.
pub fn expect_age_between(found: F64, youngest: F64, oldest: F64) {
  expect 0.995 * youngest <= found <= 1.005 * oldest
}

pub fn expect_age(found: F64, expected: F64) { expect_age_between(found, expected, expected) }
