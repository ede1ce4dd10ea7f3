// Checks which minerals are refused, through the calls that C makes.

import random { Rng }
import ../fission { Model }
import ../src/fading { Curve }
import ../src/fixtures { apatite, durango, fluorapatite, myr, rest, rest_at }
import ../src/history { Event }
import ../src/mineral { Mineral }
import ../src/study { Study }
import ./helpers { expect_age, readings, study_of }
import ./plain_tracks { length_after_a_cold_year }

// An outcrop with one grain of the first mineral.
fn outcrop(minerals: [Mineral], event: Event = rest(100 * myr), rate: Int = 3000) -> Study {
  Study { ..study_of([event], rate: rate), minerals }
}

test "fresh lengths in micrometers are refused, even if no grain uses them" {
  mistyped = Mineral { ..apatite, fresh_lengths: [16, 15, 17] }
  expect Model.new(outcrop([mistyped])) fails :keeps_no_track(0)
  expect Model.new(outcrop([apatite, mistyped])) fails :keeps_no_track(1)
}

test "a curved fan is dated, and is refused with the wrong sign on c3" {
  reading = readings(outcrop([Mineral { ..apatite, curve: fluorapatite }]))[0]
  expect_age(reading.age, 101.87)
  expect reading.reset is none

  curve = Curve { ..fluorapatite, c3: 7.6423 }
  expect Model.new(outcrop([Mineral { ..apatite, curve }])) fails :keeps_no_track(0)
}

test "a mineral whose longest track just lasts a cold year is accepted" {
  cold = rest_at(0.0, 2)
  reading =
    readings(outcrop([Mineral { ..apatite, detection_limit: 17_000 }], cold, 1_000_000_000))[0]
  expect reading.track_count == 667 and reading.reset is none

  blind = Mineral { ..apatite, detection_limit: 17_001 }
  expect Model.new(outcrop([blind], cold, 1_000_000_000)) fails :keeps_no_track(0)
}

// Returns a mineral that may lose any share of a track in a cold year. Its detection limit is often
// within a nanometer of what's left.
fn frail_mineral(edit rng: Rng) -> Mineral {
  var curve = if rng.below(2) == 0 { durango } else { fluorapatite }
  curve.c1 *= 1.0 + 1.5 * rng.float()
  if rng.below(8) == 0 { curve.c3 = 0.01 - curve.c3 }

  var mineral = Mineral {
    ..apatite,
    curve,
    fresh_lengths: List.filled_by(1 + rng.below(4), _ => 1 + rng.below(20_000)),
  }

  if rng.below(4) > 0 {
    mineral.detection_limit = max(1, length_after_a_cold_year(mineral) - 1 + rng.below(3))
  }

  mineral
}

test "a study is refused just if a mineral loses its longest track in a cold year" (seed: u64) {
  var rng = random.new(seed)
  minerals = List.filled_by(1 + rng.below(3), _ => frail_mineral(edit rng))
  cold = rest_at(0.0, 1)
  match minerals.find_where(each => length_after_a_cold_year(each) < each.detection_limit) {
    some(index) => expect Model.new(outcrop(minerals, cold)) fails :keeps_no_track(index)
    none => {
      reading = readings(outcrop(minerals, cold, 1_000_000_000))[0]
      expect reading.age > 0.0 and reading.reset is none
    }
  }
}
