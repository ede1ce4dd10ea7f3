// The plain model's tracks, each followed by itself. It calls none of the library's code, and it
// solves each curve for a length or a time, where the library counts down a table of doses.

import ../fission { Study }
import ../src/crystal { Mineral }
import ../src/fading { Curve }
import ../src/units { Nanometers }
import ./plain_heat { deposit_of, period_ending, seconds_per_year }

fn slope(curve: Curve, kelvin: F64) -> F64 {
  (if curve.fan is :straight { 1.0 / kelvin } else { -kelvin.ln() }) - curve.c3
}

// Returns r, the fraction of a track that the curve's fitted mineral keeps.
fn fraction_after(curve: Curve, seconds: F64, kelvin: F64) -> F64 {
  g = curve.c0 + curve.c1 * (seconds.ln() - curve.c2) / slope(curve, kelvin)
  loss = max(0.0, 1.0 + curve.alpha * g).pow(1.0 / curve.alpha)
  max(0.0, 1.0 - curve.beta * loss).pow(1.0 / curve.beta)
}

fn seconds_to_leave(curve: Curve, fraction: F64, kelvin: F64) -> F64 {
  g = (((1.0 - fraction.pow(curve.beta)) / curve.beta).pow(curve.alpha) - 1.0) / curve.alpha
  ((g - curve.c0) / curve.c1 * slope(curve, kelvin) + curve.c2).exp()
}

// Returns the length that a grain's track begins with, if `turn` came before it in this round of
// the list. The middle length is first, and then the longer and the shorter ones alternate.
fn fresh_length(rising: [Nanometers], turn: Int) -> Int {
  middle = (rising.size - 1) / 2
  if turn == 0 { return rising[middle] }
  fresh_length(if turn % 2 == 1 { rising[middle + 1..] } else { rising[..middle] }, (turn - 1) / 2)
}

// `since` is when its step began, or when its rock was laid down if that's later.
data Track { period: Int, since: Int, fresh: Int, fraction: F64 }

fn Track.fade(edit self, curve: Curve, seconds: F64, kelvin: F64) {
  if @fraction > 0.0 {
    @fraction = fraction_after(curve, seconds_to_leave(curve, @fraction, kelvin) + seconds, kelvin)
  }
}

fn Track.length(self, curve: Curve) -> Int {
  kept = (max(0.0, @fraction - curve.rmr0) / (1.0 - curve.rmr0)).pow(curve.kappa)
  @fresh * (1000.0 * kept).round().to_int_clamped(0, 1000) / 1000
}

// A track of the longest fresh length that each step would form, and when it became undetectable.
data Trial { track: Track, lost_at: Int? = none }
data PlainGrain { mineral: Mineral, rate: Int, tracks: List<Track>, trials: List<Trial> }

pub data Seen { grain: Int, period: Int, since: Int, length: Int }

pub type PlainSample { deposit: Int, grains: List<PlainGrain>, step_ends: List<Int> = [] }

pub fn PlainSample.new(study: Study, sample: Size) -> PlainSample {
  grains = study.samples[sample].grains.map(grain => {
    PlainGrain { mineral: study.minerals[grain.mineral], rate: grain.rate, tracks: [], trials: [] }
  })

  PlainSample { deposit: deposit_of(study, sample), grains }
}

// Spends a step at one temperature.
pub fn PlainSample.hold(edit self, study: Study, start: Int, end: Int, celsius: F64) {
  if end <= @deposit { return }
  period = period_ending(study, end)
  since = max(start, @deposit)
  seconds = F64(end - since) * seconds_per_year
  kelvin = celsius + 273.15
  for edit grain in @grains {
    curve = grain.mineral.curve
    for edit track in grain.tracks { track.fade(curve, seconds, kelvin) }
    for edit trial in grain.trials { trial.track.fade(curve, seconds, kelvin) }

    rising = grain.mineral.fresh_lengths.sorted()
    fraction = fraction_after(curve, seconds / 2.0, kelvin)
    longest = Track { period, since, fresh: rising[rising.size - 1], fraction }
    grain.trials.push(Trial { track: longest })
    for edit trial in grain.trials {
      if trial.lost_at is none and trial.track.length(curve) < grain.mineral.detection_limit {
        trial.lost_at = end
      }
    }

    // A track forms in the middle of its share of the time.
    while grain.tracks.size * 1_000_000 + 500_000 <= grain.rate * (end - @deposit) {
      fresh = fresh_length(rising, grain.tracks.size % rising.size)
      grain.tracks.push(Track { period, since, fresh, fraction })
    }
  }

  @step_ends.push(end)
}

// Returns when the latest step that reset the sample ended.
pub fn PlainSample.reset_at(self, span: Int) -> Int? {
  seen = @seen()
  for step, end in reverse @step_ends {
    if @grains.all(grain => grain.trials[step].lost_at is some(lost) and lost - end <= span)
        and @grains.any(grain => grain.tracks.any(track => track.since < end))
        and not seen.any(track => track.since < end) {
      return end
    }
  }

  none
}

// Returns the detectable tracks.
pub fn PlainSample.seen(self) -> List<Seen> {
  var found = List<Seen>()
  for index, grain in @grains {
    for track in grain.tracks {
      length = track.length(grain.mineral.curve)
      if length >= grain.mineral.detection_limit {
        found.push(Seen { grain: index, period: track.period, since: track.since, length })
      }
    }
  }

  found
}
