fn some_tracks(period: Size, length: Size, count: Int) -> Tracks {
  Tracks { period, formed_at: 0, length, count }
}

fn tally(all: [Tracks], periods: Size, binning: Binning) -> Histogram {
  var histogram = Histogram.new(periods, binning, all.map(tracks => tracks.length).max())
  for tracks in all { histogram.add(tracks, proof_only([])) }
  histogram
}

test "a length on the edge between two bins goes in the longer one" {
  all = [
    some_tracks(2, 2000, 1),
    some_tracks(0, 999, 20),
    some_tracks(0, 1000, 300),
    some_tracks(0, 1999, 4000),
  ]

  expect tally(all, 3, :to_longest(1000)).counts == [[20, 4300, 0], [0, 0, 0], [0, 0, 1]]
}

test "a bin may be wider than any track" {
  expect tally([some_tracks(0, 16_000, 5)], 1, :to_longest(1_000_000)).counts == [[5]]
}

test "with no tracks, each period has an empty row" {
  histogram = tally([], 2, :to_longest(1000))
  expect histogram.bins == 0 and histogram.counts == [[], []]
}

fn given(start: Length, width: Nanometers, count: BinCount) -> Binning {
  :given(Bins { start, width, count })
}

test "given bins begin at their start, and an edge between two belongs to the higher" {
  all = [some_tracks(0, 750, 1), some_tracks(0, 1749, 20), some_tracks(1, 1750, 300)]
  expect tally(all, 2, given(750, 1000, 3))
    == Histogram { bin_width: 1000, bins: 3, counts: [[21, 0, 0], [0, 300, 0]], start: 750 }
}

test "a track that's outside the given bins is counted in the nearest" {
  (length, bin) = each((1, 0), (6000, 0), (6999, 0), (10_000, 2), (1_000_000, 2))
  counts = tally([some_tracks(0, length, 5)], 1, given(7000, 1000, 3)).counts
  expect counts == [List.filled_by(3, at => if at == bin { 5 } else { 0 })]
}

test "a single bin has every track" {
  all = [some_tracks(0, 499, 1), some_tracks(0, 500, 20), some_tracks(0, 501, 300)]
  expect tally(all, 1, given(500, 1, 1)).counts == [[321]]
}

test "with no tracks, each period has a zero for each given bin" {
  expect tally([], 2, given(7000, 1000, 3)).counts == [[0, 0, 0], [0, 0, 0]]
}
