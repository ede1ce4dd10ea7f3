// Checks which fresh lengths a grain's tracks take, through the calls that C makes.

import random
import ../fission { Grain, Model, Sample, Study }
import ../src/column { Layer }
import ../src/crystal { Mineral }
import ../src/fixtures { apatite, myr, rest, sandstone }
import ../src/history { Resolution }
import ../src/reading { Reading }
import ../src/units { Nanometers }

// Reads one grain that has rested at the surface, with a bin for each nanometer.
fn reading_of(mineral: Mineral, rate: Int, years: Int) -> Reading {
  var model = Model.new(Study {
    layers: [Layer { thickness: 30_000, rock: sandstone }],
    events: [rest(years)],
    minerals: [mineral],
    samples: [Sample { depth: 0, grains: [Grain { mineral: 0, rate }] }],
    resolution: Resolution { step: 500_000, cell: 100 },
  })

  model.run()
  model.read(0, 1)
}

fn shuffled(lengths: [Nanometers], seed: u64) -> List<Nanometers> {
  var rng = random.new(seed), mixed = copy lengths
  rng.shuffle(edit mixed)
  mixed
}

test "a measured histogram gives the right age, whether it's rising, falling or shuffled" {
  (rate, error) = each((2, 0.02), (10, 0.002))
  rising: List<Nanometers> = List.filled_by(100, i => 14_000 + 40 * i)
  reading = reading_of(Mineral { ..apatite, fresh_lengths: rising }, rate, 10 * myr)
  expect reading.track_count == 10 * rate and reading.age.is_near(10.43, 10.43 * error)

  for fresh_lengths in [rising.reversed(), shuffled(rising, 7)] {
    expect reading_of(Mineral { ..apatite, fresh_lengths }, rate, 10 * myr) == reading
  }
}

test "a lone track takes the shorter of the two middle lengths" {
  mineral = Mineral { ..apatite, fresh_lengths: [17_000, 9000, 15_000, 12_000] }
  reading = reading_of(mineral, 1, myr)
  expect reading.track_count == 1 and 11_000.0 < (reading.lengths?.mean else 0.0) < 12_000.0
}
