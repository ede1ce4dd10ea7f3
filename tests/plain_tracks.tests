// The plain model's tracks, each followed by itself. It calls none of the library's code, and it
// solves each curve for a length or a time, where the library counts down a table of doses.

import ../src/fading { Curve }
import ../src/mineral { Mineral }
import ../src/source { Stage }
import ../src/study { Grain, Study }
import ../src/units { Nanometers }
import ./plain_heat { deposit_of, period_ending, seconds_per_year }

fn slope(curve: Curve, kelvin: F64) -> F64 {
  (if curve.fan is :straight { 1.0 / kelvin } else { -kelvin.ln() }) - curve.c3
}

// Returns r, the fraction of a track that the curve's fitted mineral keeps.
fn fraction_after(curve: Curve, seconds: F64, kelvin: F64) -> F64 {
  g = curve.c0 + curve.c1 * (seconds.ln() - curve.c2) / slope(curve, kelvin)
  loss = max(0.0, 1.0 + curve.alpha * g).pow(1.0 / curve.alpha)
  max(0.0, 1.0 - curve.beta * loss).pow(1.0 / curve.beta)
}

fn seconds_to_leave(curve: Curve, fraction: F64, kelvin: F64) -> F64 {
  g = (((1.0 - fraction.pow(curve.beta)) / curve.beta).pow(curve.alpha) - 1.0) / curve.alpha
  ((g - curve.c0) / curve.c1 * slope(curve, kelvin) + curve.c2).exp()
}

// Returns the length that a grain's track begins with, if `turn` came before it in this round of
// the list. The middle length is first, and then the longer and the shorter ones alternate.
fn fresh_length(rising: [Nanometers], turn: Int) -> Int {
  middle = (rising.size - 1) / 2
  if turn == 0 { return rising[middle] }
  fresh_length(if turn % 2 == 1 { rising[middle + 1..] } else { rising[..middle] }, (turn - 1) / 2)
}

// `since` is when its step began, or when its rock was laid down if that was during the step.
data Track { period: Int, since: Int, fresh: Int, fraction: F64 }

fn Track.fade(edit self, curve: Curve, seconds: F64, kelvin: F64) {
  if @fraction > 0.0 {
    @fraction = fraction_after(curve, seconds_to_leave(curve, @fraction, kelvin) + seconds, kelvin)
  }
}

fn Track.length(self, curve: Curve) -> Int {
  kept = (max(0.0, @fraction - curve.rmr0) / (1.0 - curve.rmr0)).pow(curve.kappa)
  @fresh * (1000.0 * kept).round().to_int_clamped(0, 1000) / 1000
}

// Returns what a year at 0 degrees leaves of a mineral's longest fresh length.
pub fn length_after_a_cold_year(mineral: Mineral) -> Int {
  if slope(mineral.curve, 273.15) <= 0.0 { return 0 }
  fresh = mineral.fresh_lengths.sorted()[mineral.fresh_lengths.size - 1]
  fraction = fraction_after(mineral.curve, seconds_per_year, 273.15)
  Track { period: 0, since: 0, fresh, fraction }.length(mineral.curve)
}

// A track of the longest fresh length that each step would form, and when it became undetectable.
data Trial { track: Track, lost_at: Int? = none }

// `began` is when it was blank, which may be before the history.
data PlainGrain {
  mineral: Mineral,
  rate: Int,
  began: Int,
  tracks: List<Track> = [],
  trials: List<Trial> = [],
}

// Fades the grain's tracks for one step, and forms the new ones.
fn PlainGrain.hold(edit self, period: Int, since: Int, end: Int, kelvin: F64) {
  seconds = F64(end - since) * seconds_per_year
  curve = @mineral.curve
  for edit track in @tracks { track.fade(curve, seconds, kelvin) }

  // A track forms in the middle of its share of the time.
  rising = @mineral.fresh_lengths.sorted()
  fraction = fraction_after(curve, seconds / 2.0, kelvin)
  while @tracks.size * 1_000_000 + 500_000 <= @rate * (end - @began) {
    fresh = fresh_length(rising, @tracks.size % rising.size)
    @tracks.push(Track { period, since, fresh, fraction })
  }
}

// Returns the lengths of a stage's steps, by trying one more step until the longest will do.
fn steps_of(stage: Stage, step: Int) -> List<Int> {
  change = (stage.end_temperature - stage.start_temperature).abs()
  var count = 1
  loop {
    years = List.filled_by(count, i => stage.duration / count + Int(i < stage.duration % count))
    is_fine = years[0] <= step and change * F64(years[0]) <= 2.0 * F64(stage.duration)
    if is_fine or years[0] == 1 { return years }
    count += 1
  }
}

// Returns a grain as it is when it's laid down.
fn PlainGrain.new(study: Study, given: Grain, deposit: Int) -> PlainGrain {
  var grain = PlainGrain {
    mineral: study.minerals[given.mineral],
    rate: given.rate,
    began: deposit,
  }

  source = given.source else return grain
  stages = study.sources[source].stages
  grain.began -= stages.sum(stage => stage.duration)

  var time = grain.began
  var period = study.events.size + study.sources[..source].sum(each => each.stages.size)
  for stage in stages {
    per_year = (stage.end_temperature - stage.start_temperature) / F64(stage.duration)
    var kelvin = stage.start_temperature + 273.15
    for years in steps_of(stage, study.resolution.step) {
      grain.hold(period, time, time + years, kelvin + per_year * F64(years) / 2.0)
      time += years
      kelvin += per_year * F64(years)
    }

    period += 1
  }

  grain
}

pub data Detectable { grain: Int, period: Int, since: Int, length: Int }

pub type PlainSample { deposit: Int, grains: List<PlainGrain>, step_ends: List<Int> = [] }

pub fn PlainSample.new(study: Study, sample: Size) -> PlainSample {
  deposit = deposit_of(study, sample)
  grains = study.samples[sample].grains.map(grain => PlainGrain.new(study, grain, deposit))
  PlainSample { deposit, grains }
}

// Spends a step at one temperature.
pub fn PlainSample.hold(edit self, study: Study, start: Int, end: Int, celsius: F64) {
  if end <= @deposit { return }
  period = period_ending(study, end)
  since = max(start, @deposit)
  seconds = F64(end - since) * seconds_per_year
  kelvin = celsius + 273.15
  for edit grain in @grains {
    grain.hold(period, since, end, kelvin)

    curve = grain.mineral.curve
    for edit trial in grain.trials { trial.track.fade(curve, seconds, kelvin) }

    rising = grain.mineral.fresh_lengths.sorted()
    fraction = fraction_after(curve, seconds / 2.0, kelvin)
    longest = Track { period, since, fresh: rising[rising.size - 1], fraction }
    grain.trials.push(Trial { track: longest })
    for edit trial in grain.trials {
      if trial.lost_at is none and trial.track.length(curve) < grain.mineral.detection_limit {
        trial.lost_at = end
      }
    }
  }

  @step_ends.push(end)
}

// Returns when the latest step that reset the sample ended.
pub fn PlainSample.reset_at(self, span: Int) -> Int? {
  detectable = @detectable()
  for step, end in reverse @step_ends {
    if @grains.all(grain => grain.trials[step].lost_at is some(lost) and lost - end <= span)
        and @grains.any(grain => grain.tracks.any(track => track.since < end))
        and not detectable.any(track => track.since < end) {
      return end
    }
  }

  none
}

// Returns the detectable tracks.
pub fn PlainSample.detectable(self) -> List<Detectable> {
  var found = List<Detectable>()
  for index, grain in @grains {
    for track in grain.tracks {
      length = track.length(grain.mineral.curve)
      if length >= grain.mineral.detection_limit {
        found.push(Detectable { grain: index, period: track.period, since: track.since, length })
      }
    }
  }

  found
}
