fn some_tracks(period: Size, length: Size, count: Int) -> Tracks {
  Tracks { period, formed_at: 0, length, count }
}

test "a length on the edge between two bins goes in the longer one" {
  all = [
    some_tracks(2, 2000, 1),
    some_tracks(0, 999, 20),
    some_tracks(0, 1000, 300),
    some_tracks(0, 1999, 4000),
  ]

  expect tally(all, 3, 1000).counts == [[20, 4300, 0], [0, 0, 0], [0, 0, 1]]
}

test "a bin may be wider than any track" {
  expect tally([some_tracks(0, 16_000, 5)], 1, 1_000_000).counts == [[5]]
}

test "with no tracks, each period has an empty row" {
  histogram = tally([], 2, 1000)
  expect histogram.bins == 0 and histogram.counts == [[], []]
}
