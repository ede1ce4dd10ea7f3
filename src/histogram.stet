// Counts tracks by formation period and length.

import ./tracks { Tracks, count_of }
import ./units { Length, Nanometers }

pub type BinCount = Int where 1 <= it <= 1_000_000

// A laboratory's own bins, in nanometers. The first begins at `start`, and each later one begins
// `width` after the one before. A track that's outside them is counted in the nearest.
pub data Bins { start: Length, width: Nanometers, count: BinCount }

// A histogram's bins either have some width and run from 0 to the longest track, or are given.
pub type Binning = to_longest(Nanometers) | given(Bins)

// `counts[period][bin]` is how many tracks of that period are at least `start + bin * bin_width`
// nanometers long, and shorter than where the next bin begins. So that no track is left out, the
// first bin also has any that are shorter than `start`, and the last has all the longer ones.
pub data Histogram { bin_width: Nanometers, bins: Size, counts: List<List<Int>>, start: Length }

spec fn Histogram.edge(self, bin: Int) -> Int { @start + bin * @bin_width }

spec fn Histogram.takes(self, tracks: Tracks, period: Int, bin: Int) -> Bool {
  tracks.period == period
    and (bin == 0 or @edge(bin) <= tracks.length)
    and (bin == @bins - 1 or tracks.length < @edge(bin + 1))
}

// Each cell counts just the tracks that belong in it, and the cells add up to all the tracks, so
// none is dropped or counted twice.
pub spec fn Histogram.is_of(self, all: [Tracks]) -> Bool {
  @counts.sum(row => row.sum()) == all.sum(tracks => tracks.count)
    and every period, row in @counts {
      row.size == @bins and every bin, count in row {
        count == all.sum(each => if @takes(each, period, bin) { each.count } else { 0 })
      }
    }
}

// Whether it has the bins that were asked for. No track is outside those that run to the longest.
pub spec fn Histogram.has_bins(self, binning: Binning, all: [Tracks]) -> Bool {
  match binning {
    :given(bins) => @start == bins.start and @bin_width == bins.width and @bins == bins.count
    :to_longest(width) => {
      @start == 0
        and @bin_width == width
        and (every tracks in all { tracks.length / width < @bins })
        and (@bins == 0 or any tracks in all { tracks.length / width == @bins - 1 })
    }
  }
}

// Returns the bin that a length is in, or the nearest if it's outside them all.
pub fn Histogram.bin_of(self, length: Length) -> Size {
  proved require @bins > 0

  min(max(length - @start, 0) / @bin_width, @bins - 1)
}

// Whether this is the length of the longest of some tracks, or none if there aren't any.
pub spec fn is_longest(longest: Length?, all: [Tracks]) -> Bool {
  length = longest else return all.size == 0
  (any tracks in all { tracks.length == length })
    and every tracks in all { tracks.length <= length }
}

// Makes an empty histogram, given the length of the longest track that it will count.
pub fn Histogram.new(periods: Size, binning: Binning, longest: Length?) -> Histogram {
  claim result.is_of([]) and result.counts.size == periods
  claim every all: [Tracks] {
    if is_longest(longest, all) { result.has_bins(binning, all) }
  }

  claim if longest is not none { result.bins > 0 }

  match binning {
    :given(bins) => blank(periods, bins.start, bins.width, bins.count)
    :to_longest(width) => blank(periods, 0, width, longest.map(length => length / width + 1) else 0)
  }
}

fn blank(periods: Size, start: Length, bin_width: Nanometers, bins: Size) -> Histogram {
  Histogram { bin_width, bins, counts: List.filled(periods, List.filled(bins, 0)), start }
}

// Counts some tracks, on top of those that it has `counted`.
pub fn Histogram.add(edit self, tracks: Tracks, counted: ProofOnly<[Tracks]>) {
  proved require @is_of(counted) and count_of(counted) + tracks.count <= Int.max_value()
  proved require @bins > 0 and tracks.period < @counts.size

  claim @is_of(counted + [tracks])
  claim identical(self, Histogram { ..old self, counts: @counts })
  claim @counts.size == (old @counts).size

  bin = @bin_of(tracks.length)
  @counts[tracks.period][bin] += tracks.count
}
