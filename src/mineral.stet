// What a laboratory knows of a mineral: how long its tracks begin, how they fade and when they're
// lost.

import ./dealing { deal }
import ./fading { Annealing, Curve, Fade, whole }
import ./units { Nanometers }

pub type FreshLengths = List<Nanometers> where it.size > 0

pub data Mineral {
  curve: Curve,

  // A grain's new tracks use each of these once before they use any again, so repeat a length to
  // make it more common. Their order makes no difference.
  fresh_lengths: FreshLengths,

  // A track that's shorter than this isn't detectable, and counts as erased.
  detection_limit: Nanometers,

  // The mean track length in the laboratory's age standard. A grain whose tracks are all this long
  // gives its true age.
  standard_length: Nanometers,
}

// A mineral that's ready for all of its grains to share. Its fresh lengths are in the order that
// tracks take them, and `longest` is the longest of them.
pub data Kinetics { mineral: Mineral, annealing: Annealing, longest: Nanometers }

pub spec fn Kinetics.is_of(self, mineral: Mineral) -> Bool {
  identical(@mineral, Mineral { ..mineral, fresh_lengths: deal(mineral.fresh_lengths) })
    and is_permutation(@mineral.fresh_lengths, mineral.fresh_lengths)
    and identical(@annealing.curve, mineral.curve)
    and mineral.fresh_lengths.max() == @longest
}

pub fn Kinetics.new(mineral: Mineral) -> Kinetics {
  claim result.is_of(mineral)

  Kinetics {
    mineral: Mineral { ..mineral, fresh_lengths: deal(mineral.fresh_lengths) },
    annealing: Annealing.new(mineral.curve),
    longest: mineral.fresh_lengths.max() else panic("a mineral has a fresh length"),
  }
}

// Whether a track of the longest fresh length is detectable, once it has faded so far.
pub fn Kinetics.is_longest_detectable(self, fade: Fade) -> Bool {
  @longest * fade.retained / whole >= @mineral.detection_limit
}

// Whether its longest track outlasts a year at 0 degrees. One that doesn't has been mistyped, and
// would make any rock look as if it had just been reset.
pub fn Kinetics.keeps_a_cold_track(self) -> Bool {
  @is_longest_detectable(@annealing.first_fade(@annealing.exposure(celsius: 0.0, years: 1.0)))
}
