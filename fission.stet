// Predicts the fission-track ages and track lengths of rock samples that are buried and uplifted.
// Build a Model from a Study, run it, and read each sample.

// A panic would abort a C caller, so each index, sum and `require` has to be proved.
must not panic

import ./src/column { Column }
import ./src/heating { advance, celsius_in_step }
import ./src/histogram { Binning, Bins }
import ./src/history { Period, Resolution, is_history, is_history_of, is_moment }
import ./src/problem { Problem }
import ./src/reading { Memory, Reading, measure, measure_nothing }
import ./src/reset { Reset }
import ./src/source { stage_count }
import ./src/specimen { Specimen }
import ./src/study { Study }
import ./src/tracks { Tracks, detectable_tracks }
import ./src/units { Nanometers, Span, Years, millimeters_per_meter }

// Where a sample is at one moment, in meters below the surface, and how hot.
pub data Position { depth: F64, celsius: F64 }

// A study, at some moment of its history.
pub type Model {
  periods: List<Period>,

  // How many formation periods there are, counting the sources' stages.
  period_count: Size,
  resolution: Resolution,
  reset_span: Span,
  column: Column,
  specimens: List<Specimen>,

  // How many periods are over, and how many years.
  periods_done: Size = 0,
  time: Years = 0,
  last_step: Span,
}
  // The model is in the period that its time falls in, and the surface is where that period has it.
  claim is_history(@periods) and is_moment(@periods, @periods_done, @time, @column.surface)

  claim @periods.size <= @period_count

  // Each grain has recorded since its rock was laid down, and marked its tracks with their period.
  claim every specimen in @specimens { specimen.has_lived(@periods, @period_count, @time) }

  // No track lengthens, whatever is called. Stet's header lists any claim of this form as not
  // proved, even when it is, so `step` and `run` each repeat it.
  claim every pub method { @has_only_faded_since(old self) }

spec fn Model.has_only_faded_since(self, before: Model) -> Bool {
  identical(@periods, before.periods)
    and @period_count == before.period_count
    and @resolution == before.resolution
    and @reset_span == before.reset_span
    and @specimens.size == before.specimens.size
    and every i, was in before.specimens { @specimens[i].has_only_faded_since(was) }
}

spec fn Model.today(self) -> Int { @periods[@periods.size - 1].end }

spec fn Model.is_start_of(self, study: Study) -> Bool {
  @time == 0
    and is_history_of(@periods, study.events, study.first_surface())
    and @period_count == study.events.size + stage_count(study.sources)
    and @resolution == study.resolution
    and @reset_span == study.reset_span
    and @specimens.size == study.samples.size
    and every i, sample in study.samples { study.describes(sample, @specimens[i]) }
}

// Takes each grain through its source, and starts a study's history with the column in balance with
// the first event's boundary. The model keeps nothing that the study points to.
export fn Model.new(study: Study) -> Model fails Problem {
  // A study is refused if it's impossible, and only then.
  claim succeeds == study.is_possible()

  // The model has the study's events, resolution, reset span, sources, samples and grains.
  claim if succeeds { result.is_start_of(study) }

  // A source can take a long time, so the whole study is checked before any grain goes through one.
  plan = study.accept()
  specimens = study.specimens(plan)
  column = Column.new(study.layers, study.resolution.cell, study.events[0].boundary)

  // The column and the history agree on where the surface starts.
  prove plan.periods[0].has_surface(0, column.surface)

  Model {
    periods: plan.periods,
    period_count: plan.period_count,
    resolution: study.resolution,
    reset_span: study.reset_span,
    column,
    specimens,
    last_step: study.resolution.step,
  }
}

// Takes one time step. Returns false, and does nothing, if the history was already over.
export fn Model.step(edit self) -> Bool {
  // No track lengthens.
  claim @has_only_faded_since(old self)

  // Being laid down changes no track, and nor does the wait for it.
  claim every i, was in old @specimens {
    if @time <= was.deposit { identical(@specimens[i], was) }
  }

  // Until today, each step takes some time, and stays within its period.
  claim result == (old @time < @today())
  claim if result {
    old @time < @time <= min(old @time + @resolution.step, @periods[old @periods_done].end)
  } else {
    identical(self, old self)
  }

  period = @periods.get(@periods_done) else return false
  end = period.end_of_step(@time, @last_step, @resolution)

  // The tracks spend the whole step at the temperature of its middle.
  middle = @time + (end - @time).ceil_div(2)
  advance(edit @column, period, @time, middle)
  for at, edit specimen in @specimens {
    invariant every i in 0..at { @specimens[i].has_lived(@periods, @period_count, end) }

    prove specimen.has_lived(@periods, @period_count, @time)

    celsius = celsius_in_step(specimen, @column, period, @time)
    specimen.hold_until(end, celsius, @periods_done)
  }

  if middle < end { advance(edit @column, period, middle, end) }

  // A period that's over leaves the surface where the next one starts.
  prove if end == period.end { @column.surface == period.last_surface }

  (@time, @last_step) = (end, end - @time)
  if end == period.end { @periods_done += 1 }
  true
}

// Takes all the steps that are left.
export fn Model.run(edit self) {
  // No track lengthens.
  claim @has_only_faded_since(old self)
  claim @time == @today()
  claim terminates

  while @step() {
    decreases @today() - @time
  }
}

// Returns how many years before today the model has got to.
export fn Model.years_left(self) -> Years {
  claim result == @today() - @time

  @periods[@periods.size - 1].end - @time
}

// Returns where a sample is now, or none if its rock hasn't been laid down yet.
export fn Model.position(self, sample: Size) -> Position? fails Problem {
  claim fails == (sample >= @specimens.size)
  claim if succeeds { (result is none) == (@time < @specimens[sample].deposit) }

  specimen = @specimens.get(sample) else fail :unknown_sample(sample)
  if @time < specimen.deposit { return none }

  // The sample has been laid down, so it's under the surface.
  spec period = @periods[min(@periods_done, @periods.size - 1)]

  prove period.covers(specimen.height, @time)
  prove period.has_surface(@time, @column.surface)

  Position {
    depth: F64(@column.surface - specimen.height) / F64(millimeters_per_meter),
    celsius: @column.temperature_at(specimen.height),
  }
}

// Returns the tracks that a reading measures: none until the sample is laid down, and then all of
// its detectable ones.
spec fn Model.tracks_to_measure(self, specimen: Specimen) -> [Tracks] {
  if @time < specimen.deposit { [] } else { specimen.detectable_tracks() }
}

// Whether this is the right reading of a sample now, on any bins.
spec fn Model.is_reading_of(self, specimen: Specimen, reading: Reading) -> Bool {
  reading.is_of(@tracks_to_measure(specimen))
    and reading.histogram.counts.size == @period_count
    and @has_deposit_of(specimen, reading)
    and (if reading.reset is some(reset) { @is_reset_of(specimen, reset) })
    and (if reading.memory is some(memory) { @is_memory_of(specimen, memory) })
}

// Once it's laid down, a reading says when that was, and counts each grain's inherited tracks.
spec fn Model.has_deposit_of(self, specimen: Specimen, reading: Reading) -> Bool {
  match reading.years_since_deposit {
    none => @time < specimen.deposit and reading.inherited_counts.all(count => count == 0)
    some(years) => years == @time - specimen.deposit and reading.counts_inherited(specimen.crystals)
  }
}

// A sample is called reset only if it had formed a track by then, and none of those is detectable.
// That time is within the period that it names. One with an inherited track is never called reset.
spec fn Model.is_reset_of(self, specimen: Specimen, reset: Reset) -> Bool {
  reset.is_of(specimen)
    and reset.period < @periods.size
    and @periods[reset.period].start < @time - reset.years <= @periods[reset.period].end
    and every tracks in specimen.detectable_tracks() { not tracks.is_inherited() }
}

// A memory goes back to the step of its oldest track. It names a source's stage if that's before
// the sample was laid down, and otherwise the event that it's within.
spec fn Model.is_memory_of(self, specimen: Specimen, memory: Memory) -> Bool {
  since = @time - memory.years
  memory.is_dated_by(specimen.detectable_tracks(), @time - specimen.deposit)
    and if since < specimen.deposit {
      @periods.size <= memory.period < @period_count
    } else {
      memory.period < @periods.size
        and @periods[memory.period].start <= since < @periods[memory.period].end
    }
}

// Returns what a laboratory would measure if it collected a sample now. Bins are in nanometers, and
// run from 0 to the longest track.
export fn Model.read(self, sample: Size, bin_width: Nanometers) -> Reading fails Problem {
  claim fails == (sample >= @specimens.size)
  claim if succeeds {
    @is_reading_of(@specimens[sample], result)
      and result.histogram.has_bins(:to_longest(bin_width), @tracks_to_measure(@specimens[sample]))
  }

  @read_by(sample, :to_longest(bin_width))
}

// Reads a sample on the caller's own bins. The first also takes any track that's shorter than its
// start, and the last takes all the longer ones.
export fn Model.read_on(self, sample: Size, bins: Bins) -> Reading fails Problem {
  claim fails == (sample >= @specimens.size)
  claim if succeeds {
    @is_reading_of(@specimens[sample], result)
      and result.histogram.has_bins(:given(bins), @tracks_to_measure(@specimens[sample]))
  }

  @read_by(sample, :given(bins))
}

fn Model.read_by(self, sample: Size, binning: Binning) -> Reading fails Problem {
  specimen = @specimens.get(sample) else fail :unknown_sample(sample)
  if @time < specimen.deposit {
    return measure_nothing(specimen.crystals.size, @period_count, binning)
  }

  measure(specimen, @period_count, binning, @reset_span)
}

// **Same shape.** Given bins settle a histogram's shape, whatever the sample and the step.
pub proof fn given_bins_give_one_shape(
  study: Study,
  start: Model,
  now: Model,
  sample: Size,
  bins: Bins,
) {
  require start.is_start_of(study) and now.has_only_faded_since(start)

  claim if now.read_on(sample, bins) returns reading {
    reading.histogram.counts.size == study.events.size + stage_count(study.sources)
      and reading.measured_shares.size == bins.count
      and every row in reading.histogram.counts { row.size == bins.count }
  }
}

// **Bins change nothing else,** whether they're given or only their width is.
pub proof fn bins_change_nothing_else(model: Model, sample: Size, bins: Bins, width: Nanometers) {
  claim if model.read_on(sample, bins) returns given
      and model.read(sample, width) returns by_width {
    given.is_rebinned(by_width)
  }
}

// **Inherited tracks.** At every moment, each is in the stage of its own grain's source that formed
// it, so a grain with no source has none. No other track is in any stage.
pub proof fn inherited_tracks_are_in_their_stages(study: Study, start: Model, now: Model) {
  require start.is_start_of(study) and now.has_only_faded_since(start)

  claim every at, sample in study.samples {
    every i, grain in sample.grains {
      every tracks in detectable_tracks(now.specimens[at].crystals[i]) {
        if tracks.is_inherited() {
          study.was_in_stage(grain, tracks.period, tracks.formed_at)
        } else {
          tracks.period < study.events.size
        }
      }
    }
  }
}

// Returns a problem in words.
export fn describe(problem: Problem) -> Text { "{problem}" }
