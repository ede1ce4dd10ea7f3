// Checks which fresh lengths a grain's tracks take, through the calls that C makes.

import random
import ../src/fixtures { apatite, myr, rest, unfading }
import ../src/mineral { Mineral }
import ../src/reading { Reading }
import ../src/study { Study }
import ../src/units { Nanometers }
import ./helpers { finished, study_of }

// Reads one grain that has rested at the surface, with a bin for each nanometer.
fn read_finely(mineral: Mineral, rate: Int, years: Int) -> Reading {
  finished(Study { ..study_of([rest(years)], rate: rate), minerals: [mineral] }).read(0, 1)
}

fn shuffled(lengths: [Nanometers], seed: u64) -> List<Nanometers> {
  var rng = random.new(seed), mixed = copy lengths
  rng.shuffle(edit mixed)
  mixed
}

test "a measured histogram gives the right age, whether it's rising, falling or shuffled" {
  (rate, error) = each((2, 0.02), (10, 0.002))
  rising: List<Nanometers> = List.filled_by(100, i => 14_000 + 40 * i)
  reading = read_finely(Mineral { ..apatite, fresh_lengths: rising }, rate, 10 * myr)
  expect reading.track_count == 10 * rate and reading.age.is_near(10.43, 10.43 * error)

  for fresh_lengths in [rising.reversed(), shuffled(rising, 7)] {
    expect read_finely(Mineral { ..apatite, fresh_lengths }, rate, 10 * myr) == reading
  }
}

test "a lone track takes the shorter of the two middle lengths" {
  mineral = Mineral { ..apatite, fresh_lengths: [17_000, 9000, 15_000, 12_000] }
  reading = read_finely(mineral, 1, myr)
  expect reading.track_count == 1 and 11_000.0 < (reading.lengths?.mean else 0.0) < 12_000.0
}

type Short = Int where 1 <= it <= 30
type ShortLengths = List<Short> where it.size > 0
type Rate = Int where 1 <= it <= 200

test "the same lengths in any order give an identical reading" (
  lengths: ShortLengths,
  rate: Rate,
  seed: u64,
) {
  given: List<Nanometers> = lengths.map(length => 500 * length)

  // A mineral whose lengths are all under its detection limit would be refused.
  detection_limit = if given.any(length => length >= 7000) { 7000 } else { 400 }
  mineral = Mineral { ..apatite, detection_limit }
  expected = read_finely(Mineral { ..mineral, fresh_lengths: given }, rate, 2 * myr)
  fresh_lengths = each(given.sorted(), given.reversed(), shuffled(given, seed))
  expect read_finely(Mineral { ..mineral, fresh_lengths }, rate, 2 * myr) == expected
}

// Checks the lengths that a grain's first few tracks began with.
fn expect_fair(lengths: List<Nanometers>, tracks: Int) {
  mineral = Mineral { ..unfading, fresh_lengths: lengths, detection_limit: 1 }
  counts = read_finely(mineral, tracks, myr).histogram.counts[0]
  rising = lengths.sorted()
  expect counts.sum() == tracks
  if tracks == 1 { expect counts[rising[(rising.size - 1) / 2]] == 1 }

  var listed = 0, begun = 0
  for length in 1..=rising[rising.size - 1] {
    entries = rising.partition_point(each => each <= length) - listed
    count = counts.get(length) else 0

    // Each entry is used once before any is used again.
    expect entries * (tracks / rising.size) <= count <= entries * tracks.ceil_div(rising.size)

    (listed, begun) = (listed + entries, begun + count)
    if tracks >= 20 {
      expect (F64(begun) / F64(tracks)).is_near(F64(listed) / F64(rising.size), 0.15)
    }
  }
}

test "a grain's tracks are a fair draw from any list" (lengths: ShortLengths, rate: Rate) {
  expect_fair(lengths.map(length => length), each(1, 20, rate))
}

test "they're fair for a list of any size whose lengths all differ" (more: u16, rate: Rate) {
  expect_fair(List.filled_by(1 + Int(more), i => i + 1), each(1, 20, rate))
}
