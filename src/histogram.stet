// Counts tracks by formation period and length.

import ./crystal { Tracks }
import ./units { Nanometers }

// `counts[period][bin]` is how many tracks of that period are at least `bin * bin_width` nanometers
// long, and shorter than `(bin + 1) * bin_width`. Every row ends at the bin of the longest track.
pub data Histogram { bin_width: Nanometers, bins: Size, counts: List<List<Int>> }

pub spec fn belongs(tracks: Tracks, period: Int, bin: Int, bin_width: Int) -> Bool {
  tracks.period == period and bin * bin_width <= tracks.length < (bin + 1) * bin_width
}

// Each cell counts just the tracks that belong in it, and the cells add up to all the tracks, so
// none is dropped or counted twice.
pub spec fn Histogram.is_of(self, all: [Tracks]) -> Bool {
  @counts.sum(row => row.sum()) == all.sum(tracks => tracks.count)
    and every period, row in @counts {
      row.size == @bins and every bin, count in row {
        count
          == all.sum(each => if belongs(each, period, bin, @bin_width) { each.count } else { 0 })
      }
    }
}

pub fn tally(all: [Tracks], periods: Size, bin_width: Nanometers) -> Histogram {
  proved require all.all(tracks => tracks.period < periods)
  proved require all.sum(tracks => tracks.count) <= Int.max_value()

  claim result.is_of(all)
  claim result.counts.size == periods and result.bin_width == bin_width

  // The last bin is the longest track's.
  claim every tracks in all { tracks.length / bin_width < result.bins }
  claim result.bins == 0 or any tracks in all { tracks.length / bin_width == result.bins - 1 }

  var bins: Size = 0
  for tracks in all { bins = max(bins, tracks.length / bin_width + 1) }

  var counts = List.filled(periods, List.filled(bins, 0))
  for tracks in all {
    counts[tracks.period][tracks.length / bin_width] += tracks.count
  }

  Histogram { bin_width, bins, counts }
}
