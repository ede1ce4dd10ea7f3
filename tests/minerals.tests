// Checks which minerals are refused, through the calls that C makes.

import random { Rng }
import ../fission { Grain, Model, Sample, Study }
import ../src/column { Layer }
import ../src/crystal { Mineral }
import ../src/fading { Curve }
import ../src/fixtures { apatite, durango, fluorapatite, myr, rest, rest_at, sandstone }
import ../src/history { Event, Resolution }
import ../src/reading { Reading }
import ./plain_tracks { length_after_a_cold_year }

// Reads an outcrop with one grain of the first mineral.
fn reading_of(minerals: [Mineral], event: Event = rest(100 * myr), rate: Int = 3000) -> Reading {
  var model = Model.new(Study {
    layers: [Layer { thickness: 30_000, rock: sandstone }],
    events: [event],
    minerals,
    samples: [Sample { depth: 0, grains: [Grain { mineral: 0, rate }] }],
    resolution: Resolution { step: 500_000, cell: 100 },
    reset_span: 10 * myr,
  })

  model.run()
  model.read(0, 1000)
}

test "fresh lengths in micrometers are refused, even if no grain uses them" {
  mistyped = Mineral { ..apatite, fresh_lengths: [16, 15, 17] }
  expect reading_of([mistyped]) fails :keeps_no_track(0)
  expect reading_of([apatite, mistyped]) fails :keeps_no_track(1)
}

test "a curved fan is dated, and is refused with the wrong sign on c3" {
  reading = reading_of([Mineral { ..apatite, curve: fluorapatite }])
  expect reading.age.is_near(101.87, 0.005 * 101.87) and reading.reset is none

  curve = Curve { ..fluorapatite, c3: 7.6423 }
  expect reading_of([Mineral { ..apatite, curve }]) fails :keeps_no_track(0)
}

test "a mineral whose longest track just lasts a cold year is accepted" {
  cold = rest_at(0.0, 2)
  reading = reading_of([Mineral { ..apatite, detection_limit: 17_000 }], cold, 1_000_000_000)
  expect reading.track_count == 667 and reading.reset is none

  blind = Mineral { ..apatite, detection_limit: 17_001 }
  expect reading_of([blind], cold, 1_000_000_000) fails :keeps_no_track(0)
}

// Returns a mineral that may lose any share of a track in a cold year. Its detection limit is often
// within a nanometer of what's left.
fn frail_mineral(edit rng: Rng) -> Mineral {
  var curve = if rng.below(2) == 0 { durango } else { fluorapatite }
  curve.c1 *= 1.0 + 1.5 * rng.float()
  if rng.below(8) == 0 { curve.c3 = 0.01 - curve.c3 }

  var mineral = Mineral {
    ..apatite,
    curve,
    fresh_lengths: List.filled_by(1 + rng.below(4), _ => 1 + rng.below(20_000)),
  }

  if rng.below(4) > 0 {
    mineral.detection_limit = max(1, length_after_a_cold_year(mineral) - 1 + rng.below(3))
  }

  mineral
}

test "a study is refused just if a mineral loses its longest track in a cold year" (seed: u64) {
  var rng = random.new(seed)
  minerals = List.filled_by(1 + rng.below(3), _ => frail_mineral(edit rng))
  cold = rest_at(0.0, 1)
  match minerals.find_where(each => length_after_a_cold_year(each) < each.detection_limit) {
    some(index) => expect reading_of(minerals, cold) fails :keeps_no_track(index)
    none => {
      reading = reading_of(minerals, cold, 1_000_000_000)
      expect reading.age > 0.0 and reading.reset is none
    }
  }
}
