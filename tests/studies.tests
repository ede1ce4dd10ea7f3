// Studies for the plain model, in which every input varies. They're small enough to follow one
// track at a time, and their thicknesses and depths are whole hundreds of meters.

import random { Rng }
import ../src/column { Boundary, Layer, Rock }
import ../src/fading { Curve }
import ../src/fixtures { apatite, durango, fluorapatite, myr, ramp, rest_at, sandstone }
import ../src/histogram { Bins }
import ../src/history { Event, Motion, Resolution }
import ../src/mineral { Mineral }
import ../src/source { Source, Stage }
import ../src/study { Grain, Sample, Study }

const rocks = [
  sandstone,
  Rock { conductivity: 1.5, heat_capacity: 3e6, heat_production: 1e-6 },
  Rock { conductivity: 3.2, heat_capacity: 1.8e6, heat_production: 3e-6 },
]

const minerals: List<Mineral> = [
  apatite,
  Mineral {
    curve: fluorapatite,
    fresh_lengths: [16_300, 13_900],
    detection_limit: 9_000,
    standard_length: 15_200,
  },
  Mineral {
    curve: Curve { ..durango, c1: 0.00014, c3: 0.0002, rmr0: 0.2, kappa: 0.8 },
    fresh_lengths: [11_000, 4_000, 12_500, 11_000],
    detection_limit: 5_000,
    standard_length: 10_500,
  },
]

// A basin that's filled with two rocks while its heat flow peaks, and is then uplifted. Its last
// sample is in the basement, and the others are sediments.
pub fn deep_basin() -> Study {
  stages: List<(Motion, F64, F64)> = [
    (:erode(700), 5.0, 0.04),
    (:bury(Layer { thickness: 3000, rock: rocks[0] }), 25.0, 0.05),
    (:bury(Layer { thickness: 3500, rock: rocks[1] }), 15.0, 0.09),
    (:erode(1000), 0.0, 0.07),
    (:rest, 10.0, 0.065),
  ]

  events = stages.map(((motion, surface_temperature, heat_flow)) => {
    Event { duration: 9 * myr, motion, boundary: Boundary { surface_temperature, heat_flow } }
  })

  grains = [Grain { mineral: 1, rate: 5 }, Grain { mineral: 0, rate: 3 }]
  Study {
    layers: [Layer { thickness: 2000, rock: rocks[1] }, Layer { thickness: 9000, rock: rocks[2] }],
    events,
    minerals,
    samples: [
      Sample { depth: 200, grains: grains + [Grain { mineral: 2, rate: 2 }] },
      Sample { depth: 1300, grains },
      Sample { depth: 2600, grains: [Grain { mineral: 2, rate: 7 }] },
      Sample { depth: 7000, grains },
    ],
    resolution: Resolution { step: myr, cell: 90 },
    reset_span: 10 * myr,
  }
}

// Returns a valid study. It's drawn from a seed, because Stet's own generated values lean toward
// the small and the extreme, where tracks either don't fade or don't survive.
pub fn varied_study(seed: u64) -> Study {
  var rng = random.new(seed)
  layers = List.filled_by(3, _ => layer(edit rng, 2600 + 100 * rng.below(10)))
  events = List.filled_by(1 + rng.below(5), _ => event(edit rng))
  samples = List.filled_by(3, index => sample(edit rng, 1000 * index + 100 * rng.below(10)))
  resolution = Resolution { step: 200_000 + rng.below(myr), cell: 60 + rng.below(60) }

  // The last layer leaves room for every event to erode.
  basement = layer(edit rng, 1200 * events.size)
  reset_span = 1 + rng.below(10 * myr)
  Study { layers: layers + [basement], events, minerals, samples, resolution, reset_span }
}

// Returns a study of an outcrop whose temperature wanders around those at which its grains lose
// their tracks, so that whether a step resets it often hangs on the span.
pub fn simmering_study(seed: u64) -> Study {
  var rng = random.new(seed)
  events = List.filled_by(1 + rng.below(6), _ => {
    celsius = if rng.below(5) == 0 { 20.0 } else { 105.0 + 45.0 * rng.float() }
    rest_at(celsius, 1 + rng.below(15 * myr))
  })

  grains = List.filled_by(1 + rng.below(3), _ => {
    Grain { mineral: rng.below(2), rate: 1 + rng.below(3) }
  })

  Study {
    layers: [Layer { thickness: 500, rock: sandstone }],
    events,
    minerals,
    samples: [Sample { depth: 0, grains }],
    resolution: Resolution { step: 300_000 + rng.below(myr), cell: 100 },
    reset_span: 1 + rng.below(12 * myr),
  }
}

// Gives a study some sources, and has most of its grains name one.
pub fn with_sources(take study: Study, seed: u64) -> Study {
  var rng = random.new(~seed)
  study.sources = List.filled_by(1 + rng.below(3), _ => {
    Source { stages: List.filled_by(1 + rng.below(3), _ => stage(edit rng)) }
  })

  for edit each in study.samples {
    for edit grain in each.grains {
      if rng.below(4) > 0 { grain.source = rng.below(study.sources.size) }
    }
  }

  study
}

// Returns bins that may span all of a sample's tracks, some of them or none.
pub fn some_bins(edit rng: Rng) -> Bins {
  Bins { start: rng.below(18_000), width: 1 + rng.below(2500), count: 1 + rng.below(12) }
}

// Round durations let two sources' tracks be just as old, and short ones make steps of a year.
fn stage(edit rng: Rng) -> Stage {
  duration = match rng.below(6) {
    0 => 1 + rng.below(100)
    1 | 2 => 1 + rng.below(6 * myr)
    else => myr * (1 + rng.below(2))
  }

  start = 160.0 * rng.float()
  ramp(start, if rng.below(2) == 0 { start } else { 160.0 * rng.float() }, duration)
}

fn layer(edit rng: Rng, thickness: Int) -> Layer {
  Layer { thickness, rock: rocks[rng.below(rocks.size)] }
}

fn event(edit rng: Rng) -> Event {
  motion: Motion = match rng.below(5) {
    0 => :rest
    1 | 2 => :bury(layer(edit rng, 100 + 100 * rng.below(25)))
    else => :erode(100 + 100 * rng.below(20))
  }

  boundary = Boundary {
    surface_temperature: 35.0 * rng.float() - 5.0,
    heat_flow: 0.02 + 0.08 * rng.float(),
  }

  Event { duration: myr + rng.below(7 * myr), motion, boundary }
}

fn sample(edit rng: Rng, depth: Int) -> Sample {
  grains = List.filled_by(1 + rng.below(3), _ => {
    Grain { mineral: rng.below(minerals.size), rate: 1 + rng.below(6) }
  })

  Sample { depth, grains }
}
